are/was/were/been/being does/doing/did/done goes/going/went/gone have/has/having/had

bet/bet bid/bid/bade burst/burst cast/cast cost/cost cut/cut fit/fit forecast/forecast hit/hit
hurt/hurt let/let put/put quit/quit read/read reset/reset rid/rid set/set shed/shed shut/shut
slit/slit split/split spread/spread thrust/thrust upset/upset

bend/bent build/built lend/lent rend/rent send/sent spend/spent rebuild/rebuilt creep/crept deal/dealt
dwell/dwelt feel/felt keep/kept kneel/knelt leave/left lose/lost mean/meant sleep/slept sweep/swept
weep/wept bleed/bled breed/bred feed/fed flee/fled lead/led meet/met mislead/misled speed/sped
bring/brought buy/bought catch/caught fight/fought seek/sought teach/taught think/thought
bind/bound find/found grind/ground wind/wound rewind/rewound unwind/unwound cling/clung dig/dug
fling/flung hang/hung sling/slung slink/slunk spin/spun stick/stuck sting/stung strike/struck
string/strung swing/swung win/won wring/wrung behold/beheld hold/held uphold/upheld lay/laid pay/paid
repay/repaid say/said sell/sold tell/told retell/retold hear/heard make/made remake/remade shoe/shod
shoot/shot sit/sat slide/slid spit/spat stand/stood become/became come/came overcome/overcame run/ran
outrun/outran rerun/reran

begin/begins/began/begun drink/drank/drunk ring/rang/rung shrink/shrank/shrunk sing/sang/sung
sink/sank/sunk spring/sprang/sprung stink/stank/stunk swim/swam/swum arise/arose/arisen
drive/drove/driven ride/rode/ridden rise/rose/risen stride/strode strive/strove/striven
write/wrote/written rewrite/rewrote bite/bit/bitten hide/hid/hidden awake/awoke/awoken
break/broke/broken choose/chose/chosen freeze/froze/frozen speak/spoke/spoken steal/stole/stolen
wake/woke/woken weave/wove/woven bear/bore/born/borne swear/swore/sworn tear/tore/torn wear/wore/worn
tread/trod/trodden get/got/gotten forget/forgets/forgot blow/blew/blown draw/drew/drawn fly/flew/flown
grow/grew/grown know/knew/known slay/slew/slain throw/threw/thrown withdraw/withdrew beat/beaten
eat/ate/eaten fall/fell/fallen forbid/forbids/forbade give/gave/given forgive/forgave/forgiven
see/saw/seen shake/shook/shaken take/took/taken mistake/mistook/mistaken lie/lay/lain/lied
undo/undoes/undoing/undid/undone redo/redoes/redoing/redid/redone outdo/outdoes/outdoing/outdid/outdone

burn/burned/burnt dive/dived/dove dream/dreamed/dreamt lean/leaned/leant leap/leaped/leapt
learn/learned/learnt light/lighted/lit mow/mowed/mown plead/pleaded/pled prove/proved/proven
saw/sawed/sawn sew/sewed/sewn shave/shaved/shaven shear/sheared/shorn shine/shined/shone
show/showed/shown smell/smelled/smelt sneak/sneaked/snuck sow/sowed/sown spell/spelled/spelt
spill/spilled/spilt spoil/spoiled/spoilt swell/swelled/swollen

admit/admits/admitted/admitting commit/commits/committed control/controls/controlled
equip/equips/equipped emit/emits/emitted/emitting occur/occurs/occurred omit/omits/omitted/omitting
panic/panics/panicked prefer/prefers/preferred quiz/quizzes/quizzed/quizzing rebel/rebels/rebelled
refer/refers/referred regret/regrets/regretted unzip/unzips/unzipped

child/children man/men woman/women person/people fireman/firemen postman/postmen snowman/snowmen
foot/feet tooth/teeth goose/geese mouse/mice louse/lice die/dice penny/pence calf/calves elf/elves
half/halves hoof/hooves knife/knives leaf/leaves life/lives loaf/loaves scarf/scarves self/selves
sheaf/sheaves shelf/shelves thief/thieves wife/wives wolf/wolves dwarf/dwarves wharf/wharves
cargo/cargoes echo/echoes hero/heroes mango/mangoes motto/mottoes potato/potatoes tomato/tomatoes
tornado/tornadoes volcano/volcanoes stomach/stomachs monarch/monarchs epoch/epochs axis/axes
basis/bases crisis/crises oasis/oases analysis/analyses cactus/cacti fungus/fungi radius/radii
alga/algae antenna/antennae larva/larvae pupa/pupae medium/media index/indices
