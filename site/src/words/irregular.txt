abet/abets/abetted/abetting abhor/abhorred/abhors abut/abuts/abutted/abutting admit/admits/admitted
age/ageing alga/algae allot/allots/allotted amoeba/amoebae/amoebas annul/annulled/annuls
antenna/antennae apex/apices aver/averred/averring/avers axis/axes basis/bases
be/are/been/being/was/were beau/beaux befit/befits/befitted beget/begat/begets/begot
begin/began/begins/begun beset/beset/besets cactus/cacti/cactuses calf/calves cargo/cargoes
child/children conch/conchs crisis/crises datum/data debug/debugged/debugs defer/deferred/defers
deter/deterred/deters dial/dialled/dialling dingo/dingoes do/did/does/doing/done dry/dryer
duel/duelled/duelling dwarf/dwarves echo/echoed/echoes/echoing elf/elves embed/embedded/embeds
emit/emits/emitted/emitting epoch/epochs equal/equalled equip/equipped/equips excel/excelled/excels
expel/expelled/expels extol/extolled/extols eye/eying far/farther/farthest/further/furthest
fez/fezzes focus/foci foot/feet/footed/footing forbid/forbade/forbids forget/forgets/forgot
forgo/forgoes/forgoing/forgone/forwent fuel/fuelled/fuelling fungus/fungi/funguses
gas/gases/gassed/gasses/gassing gecko/geckoes genie/genii genus/genera go/goes/going/gone/went
goose/geese grotto/grottoes half/halves halo/haloes have/had/has/having helix/helices hero/heroes
hoof/hooves impel/impelled/impels incur/incurred/incurs index/indices infer/inferred/infers
input/inputs/inputted inter/interred/inters knife/knifed/knives/knifing label/labelled larva/larvae
lasso/lassoes leaf/leafed/leafing/leaves level/levelled life/lives lira/lire loaf/loaves loch/lochs
locus/loci louse/lice magic/magicked/magics magus/magi man/manned/manning/men mango/mangoes
medium/media mimic/mimicked/mimics model/modelled motto/mottoes mouse/mice nova/novae oasis/oases
occur/occurred/occurs omit/omits/omitted/omitting outdo/outdid/outdoes/outdoing/outdone ovum/ova
ox/oxen panel/panelled panic/panicked/panics pedal/pedalled penny/pence person/people
potato/potatoes prefer/prefers pupa/pupae quiz/quizzed/quizzes/quizzing radius/radii
rebel/rebelled/rebels rebut/rebuts/rebutted recap/recapped/recaps recur/recurred/recurs
redo/redid/redoes/redoing/redone refer/referred/refers refit/refits/refitted regret/regrets
remit/remits/remitted repel/repelled/repels repot/repots/repotted rerun/reran/reruns
reset/reset/resets resit/resat/resits retie/retied/reties/retying revel/revelled rival/rivalled
scarf/scarves self/selves sheaf/sheaves shelf/shelves shy/shyer/shyest singe/singed/singeing/singes
sly/slyer/slyest staff/staves submit/submits tech/techs thief/thieves tog/togged/togs
tomato/tomatoes tooth/teeth total/totalled towel/towelled ulna/ulnae/ulnas
undo/undid/undoes/undoing/undone unpin/unpinned/unpins unzip/unzipped/unzips up/upped/upping/ups
upset/upset/upsets veto/vetoed/vetoes/vetoing volcano/volcanos wharf/wharves
whiz/whizzed/whizzes/whizzing why/whys wife/wives wolf/wolfed/wolfing/wolves woman/women
wry/wryer/wryest yodel/yodelled zero/zeroes
