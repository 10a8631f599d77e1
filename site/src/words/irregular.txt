abet/abets/abetted/abetting abhor/abhorred/abhors abut/abuts/abutted/abutting acquit/acquits
admit/admits/admitted age/ageing airman/airmen alga/algae allot/allots/allotted alumnus/alumni
amoeba/amoebae/amoebas analysis/analyses annul/annulled/annuls antenna/antennae apex/apices
aquarium/aquaria atrium/atria aurora/aurorae aver/averred/averring/avers axis/axes
babysit/babysat/babysits bacterium/bacteria barman/barmen basis/bases batsman/batsmen
be/are/been/being/was/were beau/beaux befit/befits/befitted beget/begat/begets/begot/begotten
begin/began/begins/begun beset/beset/besets bevel/bevelled boatman/boatmen boogie/boogied/boogies
brother/brethren buffalo/buffalos bureau/bureaux bus/bused/busing/bussed/bussing
cactus/cacti/cactuses calculus/calculi calf/calves calico/calicoes cargo/cargoes caveman/cavemen
chairman/chairmen chateau/chateaux cherub/cherubim child/children coif/coiffed/coiffing/coifs
commit/commits compel/compels conch/conchs concur/concurs confer/confers cortex/cortices
crisis/crises criterion/criteria datum/data debug/debugged/debugs defer/deferred/defers
demur/demurred/demurs deter/deterred/deters dial/dialled/dialling dingo/dingoes dispel/dispels
do/did/does/doing/done domino/dominoes/dominos doorman/doormen dormouse/dormice dry/dryer
duel/duelled/duelling dustman/dustmen dwarf/dwarves echo/echoed/echoes/echoing elf/elves
embed/embedded/embeds emit/emits/emitted/emitting emphasis/emphases epoch/epochs equal/equalled
equip/equipped/equips excel/excelled/excels expel/expelled/expels extol/extolled/extols eye/eying
far/farther/farthest/further/furthest fez/fezzes fiasco/fiascoes fireman/firemen focus/foci
foot/feet/footed/footing footman/footmen forbid/forbade/forbids forego/foregoes/foregone/forewent
foreman/foremen forget/forgets/forgot forgo/forgoes/forgoing/forgone/forwent format/formats
formula/formulae fresco/frescoes freshman/freshmen frolic/frolics fuel/fuelled/fuelling
fungus/fungi/funguses gas/gases/gassed/gasses/gassing gateau/gateaux gecko/geckoes genesis/geneses
genie/genii genus/genera ghetto/ghettoes go/goes/going/gone/went goose/geese grotto/grottoes
gunman/gunmen half/halves halo/haloes handyman/handymen hangman/hangmen have/had/has/having
helix/helices henchman/henchmen hero/heroes hoof/hooves horseman/horsemen huntsman/huntsmen
hypnosis/hypnoses impel/impelled/impels incur/incurred/incurs index/indices infer/inferred/infers
input/inputs/inputted inter/interred/inters joyride/joyrode kidnap/kidnaps kinsman/kinsmen
knife/knifed/knives/knifing label/labelled larva/larvae lasso/lassoes layman/laymen
leaf/leafed/leafing/leaves level/levelled life/lives lingo/lingoes lira/liras/lire
loaf/loafed/loafing/loaves loch/lochs locus/loci louse/lice madman/madmen magic/magicked/magics
magus/magi mailman/mailmen man/manned/manning/men mango/mangoes mantis/mantes marksman/marksmen
matrix/matrices/matrixes maximum/maxima medium/media midwife/midwives milkman/milkmen
mimic/mimicked/mimics minimum/minima model/modelled momentum/momenta monarch/monarchs money/monies
motto/mottoes mouse/mice/moused/mousing nebula/nebulae/nebulas nemesis/nemeses nobleman/noblemen
nova/novae nucleus/nuclei oasis/oases occur/occurred/occurs octopus/octopi offset/offset/offsets
omit/omits/omitted/omitting optimum/optima outbid/outbid/outbids
outdo/outdid/outdoes/outdoing/outdone outlay/outlaid outrun/outran/outruns outwit/outwits
overdo/overdid/overdoes/overdone overlap/overlaps overrun/overran/overruns ovum/ova ox/oxen
panel/panelled panic/panicked/panics papyrus/papyri patrol/patrols pedal/pedalled penny/pence
permit/permits person/people persona/personae plateau/plateaus/plateaux postman/postmen
potato/potatoes prefer/prefers propel/propels psych/psyched/psyching/psychs pupa/pupae
quantum/quanta quiz/quizzed/quizzes/quizzing radius/radii ravel/ravelled rebel/rebelled/rebels
rebut/rebuts/rebutted recap/recapped/recaps recur/recurred/recurs redo/redid/redoes/redoing/redone
refer/referred/refers refit/refits/refitted regret/regrets rehab/rehabbed/rehabs
remit/remits/remitted repel/repelled/repels repot/repots/repotted rerun/reran/reruns
reset/reset/resets resit/resat/resits retie/retied/reties/retying revel/revelled rival/rivalled
salesman/salesmen scarf/scarves seaman/seamen self/selves sheaf/sheaves sheikh/sheikhs
shelf/shelves showman/showmen shy/shyer/shyest sic/sicced/siccing/sics singe/singed/singeing/singes
sly/slyer/slyest snowman/snowmen spaceman/spacemen spectrum/spectra stadium/stadia staff/staves
standby/standbys stimulus/stimuli stomach/stomachs stratum/strata stucco/stuccoes stylus/styli
stymie/stymied/stymies sublet/sublet/sublets submit/submits sunburn/sunburnt syllabus/syllabi
synopsis/synopses tableau/tableaux tech/techs terminus/termini thesis/theses thief/thieves
tibia/tibiae tog/togged/togging/togs tomato/tomatoes tooth/teeth tornado/tornados torpedo/torpedos
total/totalled towel/towelled traffic/traffics tuxedo/tuxedoes ulna/ulnae/ulnas
unbar/unbarred/unbars uncap/uncapped/uncaps unclog/unclogs undergo/underwent
undo/undid/undoes/undoing/undone unpin/unpinned/unpins unplug/unplugs unwrap/unwraps
unzip/unzipped/unzips up/upped/upping/ups upset/upset/upsets uterus/uteri vacuum/vacua
vertex/vertexes/vertices veto/vetoed/vetoes/vetoing volcano/volcanos vortex/vortices
watchman/watchmen wharf/wharves whiz/whizzed/whizzes/whizzing why/whys wife/wives
wolf/wolfed/wolfing/wolves woman/women woodlouse/woodlice workman/workmen wry/wryer/wryest
yodel/yodelled zero/zeroes
