abide/abode arise/arose/arisen awake/awoke/awoken bear/bore/born/borne beat/beat/beaten
become/became befall/befell/befallen behold/beheld bend/bent beseech/besought bet/bet
bid/bid/bade/bidden bind/bound bite/bit/bitten bleed/bled blow/blew/blown break/broke/broken
breed/bred bring/brought build/built burn/burnt burst/burst buy/bought cast/cast catch/caught
choose/chose/chosen cleave/cleft/clove/cloven cling/clung clothe/clothed/clad come/came cost/cost
creep/crept cut/cut deal/dealt dig/dug dive/dived/dove draw/drew/drawn dream/dreamt
drink/drank/drunk drive/drove/driven dwell/dwelled/dwelt eat/ate/eaten fall/fell/fallen feed/fed
feel/felt fight/fought find/found flee/fled fling/flung fly/flew/flown forecast/forecast
foresee/foresaw/foreseen foretell/foretold forgive/forgave/forgiven forsake/forsook/forsaken
freeze/froze/frozen get/got/gotten gild/gilt give/gave/given grind/ground grow/grew/grown
hang/hanged/hung hear/heard heave/hove hew/hewed/hewn hide/hid/hidden hit/hit hold/held hurt/hurt
inlay/inlaid keep/kept kneel/kneeled/knelt know/knew/known lay/laid lead/led lean/leant leap/leapt
learn/learnt leave/left lend/lent let/let lie/lay/lain light/lighted/lit lose/lost make/made
mean/meant meet/met mishear/misheard mislay/mislaid mislead/misled misread/misread
misspell/misspelt mistake/mistook/mistaken mow/mown outgrow/outgrew/outgrown outsell/outsold
outshine/outshone overcome/overcame overdraw/overdrew overeat/overate overfeed/overfed
overhang/overhung overhear/overheard overlay/overlaid overpay/overpaid override/overrode
oversee/oversaw/overseen overtake/overtook partake/partook/partaken pay/paid plead/pled
prepay/prepaid prove/proven put/put quit/quit read/read rebuild/rebuilt recast/recast
redraw/redrew/redrawn regrow/regrew/regrown relight/relit remake/remade rend/rent repay/repaid
reread/reread resell/resold resend/resent retake/retook/retaken retell/retold rethink/rethought
rewind/rewound rewrite/rewrote rid/rid ride/rode/ridden ring/ringed/rang/rung rise/rose/risen
run/ran saw/sawn say/said see/saw/seen seek/sought sell/sold send/sent set/set sew/sewn
shake/shook/shaken shave/shaven shear/shorn shed/shed shine/shone shoe/shod/shoed shoot/shot
show/shown shrink/shrank/shrunk shut/shut sing/sang/sung sink/sank/sunk/sunken sit/sat
slay/slayed/slew/slain sleep/slept slide/slid sling/slung slink/slunk slit/slit smell/smelt
smite/smote/smitten sneak/snuck sow/sown speak/spoke/spoken speed/sped/speeded spell/spelt
spend/spent spill/spilt spin/spun spit/spat split/split spoil/spoilt spread/spread
spring/sprang/sprung stand/stood steal/stole/stolen stick/stuck sting/stung stink/stank/stunk
strew/strewed/strewn stride/strode/stridden strike/struck/stricken string/stringed/strung
strive/strived/strove/striven swear/swore/sworn sweat/sweated sweep/swept swell/swollen
swim/swam/swum swing/swung take/took/taken teach/taught tear/tore/torn tell/told think/thought
throw/threw/thrown thrust/thrust tread/trod/trodden unbend/unbent unbind/unbound underlie/underlay
unfreeze/unfroze/unfrozen unsay/unsaid unwind/unwound uphold/upheld wake/waked/woke/woken
waylay/waylaid wear/wore/worn weave/weaved/wove/woven weep/wept win/won wind/winded/wound
withdraw/withdrew withhold/withheld wring/wrung write/wrote/written
