abet/abets/abetted/abetting admit/admits/admitted age/ageing alga/algae amoeba/amoebae/amoebas
antenna/antennae apex/apices axis/axes basis/bases be/are/been/being/was/were
begin/began/begins/begun cactus/cacti/cactuses calf/calves cargo/cargoes child/children
conch/conchs crisis/crises defer/deferred/defers deter/deterred/deters dial/dialled/dialling
dingo/dingoes do/did/does/doing/done dry/dryer duel/duelled/duelling dwarf/dwarves
echo/echoed/echoes/echoing elf/elves emit/emits/emitted/emitting epoch/epochs equal/equalled
equip/equipped/equips excel/excelled/excels expel/expelled/expels eye/eying
far/farther/farthest/further/furthest fez/fezzes focus/foci foot/feet/footed/footing
forbid/forbade/forbids forget/forgets/forgot fuel/fuelled/fuelling fungus/fungi/funguses
gas/gases/gassed/gasses/gassing gecko/geckoes go/goes/going/gone/went goose/geese grotto/grottoes
half/halves halo/haloes have/had/has/having hero/heroes hoof/hooves incur/incurred/incurs
index/indices infer/inferred/infers input/inputs/inputted knife/knifed/knives/knifing
label/labelled larva/larvae lasso/lassoes leaf/leafed/leafing/leaves level/levelled life/lives
loaf/loaves loch/lochs louse/lice magic/magicked/magics man/manned/manning/men mango/mangoes
medium/media mimic/mimicked/mimics model/modelled motto/mottoes mouse/mice nova/novae oasis/oases
occur/occurred/occurs omit/omits/omitted/omitting outdo/outdid/outdoes/outdoing/outdone ox/oxen
panel/panelled panic/panicked/panics pedal/pedalled penny/pence person/people potato/potatoes
prefer/prefers pupa/pupae quiz/quizzed/quizzes/quizzing radius/radii rebel/rebelled/rebels
recur/recurred/recurs redo/redid/redoes/redoing/redone refer/referred/refers regret/regrets
remit/remits/remitted rerun/reran/reruns reset/reset/resets rival/rivalled scarf/scarves
self/selves sheaf/sheaves shelf/shelves shy/shyer/shyest sly/slyer/slyest staff/staves
submit/submits tech/techs thief/thieves tomato/tomatoes tooth/teeth total/totalled towel/towelled
undo/undid/undoes/undoing/undone unzip/unzipped/unzips up/upped/upping/ups upset/upset/upsets
veto/vetoed/vetoes/vetoing volcano/volcanos wharf/wharves whiz/whizzed/whizzes/whizzing why/whys
wife/wives wolf/wolfed/wolfing/wolves woman/women wry/wryer/wryest yodel/yodelled zero/zeroes
