the and but nor for yet because although though unless until while since whether than that this these
those what which who whom whose when where why how whatever whenever wherever whoever however
you your yours she her hers him his its our ours they them their theirs mine myself yourself himself
herself itself anyone anybody anything anywhere someone somebody somehow sometime somewhat everyone
nobody nothing nowhere none all any both each either neither every few many more most much several
some such other another same own enough less least may might must can could shall should will would

about above across after against along among around before behind below beneath beside besides
between beyond despite down during except from inside into near off onto out outside over past
through toward towards under upon with within without upstairs indoors outdoors forwards backward

now then today tonight tomorrow soon later early late always never often usually seldom once twice
again ago already still ever forever here there away far nearby left right ahead apart together
very too quite rather almost nearly hardly just only even also else instead maybe perhaps probably
possibly actually really exactly finally suddenly recently clearly simply easily happily quickly
slowly quietly safely fully mostly partly directly entirely normally slightly yes okay hello goodbye

one two three four five six seven eight nine ten eleven twelve thirteen fourteen fifteen sixteen
eighteen nineteen twenty thirty forty fifty sixty seventy eighty ninety first third seventh twelfth

big bigger biggest small little large huge enormous tiny long short tall high low wide narrow deep
good better best bad worse worst new old older young fast slow hot cold warm wet hard soft heavy
happy unhappy sad angry afraid scared excited nervous jealous lonely tired sleepy hungry thirsty ill
kind friendly polite rude honest clever stupid silly funny brave careful careless helpful grateful
pretty ugly handsome pleasant horrible terrible awesome boring favorite popular famous special normal
true false wrong real possible certain sure easy simple complex common usual strange familiar
foreign local national public private personal social medical physical official original current
modern ancient final whole single separate similar opposite straight ready busy free rich poor cheap
red orange yellow green blue purple pink brown black white gray golden dark bright alive dead asleep

water milk bread butter sugar salt rice pasta meat pork beef ham bacon fruit flour honey ketchup
popcorn broccoli spinach air weather sunshine thunder ice mud sand grass wood metal steel plastic
leather cotton wool paper oil money cash news advice music art science history math homework traffic
football baseball tennis soccer health strength energy power peace luck fun anger courage patience
evidence research industry material behavior exercise internet clothes trousers pajamas scissors
