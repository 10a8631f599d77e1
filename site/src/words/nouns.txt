abbey abbot abode abyss ace ache acid acme acorn acre action active actor ad adage adder adept
adieu adobe adult adze aerial aerie affair affix agate agave agency agenda agent agony aide aisle
album alder ale alias alibi alien alley alloy almond aloe alp alpha altar alto alum amen amigo
amount amp anchor ancient angel angst animal ankle annex annual anode ant ante antenna anthem anti
antic antler anus anvil aorta apex aphid app apple apricot apron apse arbor arc arcade area arena
argot aria ark armor army aroma array arrow art article artist ash aside asp aspect aspen ass asset
aster atlas atoll atom attic auger augur auk aunt aura author auto autumn avenue awl awn axe axiom
axle aye babe baby backing badge badger bagel bairn baker bale ball ballet balloon balm balsa
bamboo banana bandit bane banjo banker banner bap barb barber bard barge barn baron barrel basic
basil basin basket bass batch bath batik baton bay bayou beach beacon bead beak beaker bean beard
bearing beast beating beau beauty beaver beck bedtime bee beech beer beet beetle behind being
belief bell belly bench beret berm berry berth beryl beta bevel bevy bib bible bicep bidet bier
bigot bike biker bilge bin binary binding binge biped birch bird birth bit biter black blade blah
blanket bleach blimp blip blob bloc blog bloke blond blonde blossom blue blurb boa boar bod body
bog bogey bola bole bombing bond bone bongo bonnet bonus booking boon boor booth booty borer bosom
bot bottle bottom bough bounty bout bowel bower bowl boxer boy bra bract brain brand brass brat
bravo breath breeze briar bribe brick bride bridge brief brier brig brim brine brink bro bronze
brook broom broth brother brow brown brute buck bucket bud buddy budget buggy bugle bulb bull
bullet bully bum bun bunch bung bunk bunny buoy burger burr burro bus bush but butler butte buyer
bye bylaw byre byte byway cab cabal cabbage cabby cabin cable cacao cache cad caddy cadet cadre
cafe cairn cake calling cam camel cameo camera camper canal cancer candle candy cane cannon canoe
canon canopy canto canyon cape caper capon captain car carat carbon card career carer cargo carob
carol carp carpet carrot carton carving case casino cask caste casting castle casual cat cave
cavern cay cedar cell cellar cello cement cent centre cereal chad chain chair chalk chamber champ
channel chap chapel chapter chasm cheek cheese chef cherry chest chick chicken chief chili chimp
chin chino chit chive choir chord chore chorus chow chum chump chunk church chute cicada cider
cigar cinch cinder cinema circus citizen citrus city civet civic clam clan class clause clay
cleaner cleat clef cleft clerk client cliff clime clinic cloak clock clod closet closing cloth
clout clove clover clown clue coal coating cob cobra cocoa coconut cod coda coder coffee cog coif
coil coke cola cold collar colon colony colt column coma combo comedy comer comet comic coming
comma common compost conch condo cone conga control cookie cooler coop coot cop copper copse coral
cord core corgi cork corn corner costume cot cottage cotton couch cougar country county coup coupe
couple course cousin cove coven covey cow cowl cox coyote crab crag crane crate crater craving
crayon craze creature credo creed creek creel crepe crest crew crib crick cricket crier crime crisp
critic crock croft crone crony crook cruet crumb crust crux crypt crystal cub cube cubit cud cuff
cult cuppa cur curd curie curio curry curtain cusp custom cutting cynic cyst czar dace dad daddy
dagger daily dainty dairy dais daisy dale dame damper dancer dandy danger datum daughter day dealer
dealing dean dear death debit debt debut decade decaf decal decor decoy deed degree deity deli dell
delta deluge demo demon den denim depot depth derby desert desk dessert deuce device devil dew dhow
diamond diary diesel digit dike dill dime dinar diner dingo dinner diode dirge dirk disc disco dish
disk ditch ditty diva divan diver divot doc doctor dodo doe doer doggy dogma doily doing doll
dollar dolly dolphin dolt domain dome don donkey donor donut door dope dork dorm dough dove dowel
dowry dozen dragon drake dram drama drawer drawing drawl driver droid drone dross drove druid drum
drunk dryad dryer ducat duchy duct dud dude due duel duet duff duke dummy dun dunce dune duo duty
duvet dwarf dweeb dyer eagle ear earl earning earth easel eater eave eddy edible edict editor eel
effect effort egg ego egret eider eight eighth eighty eland elbow elder elegy elephant eleven elite
elk ell elm ember emcee emerald emir emoji empire emu encore ending enema enemy energy engine ennui
entity entree entry envoy eon epic epoxy era errand error essay estate ester etching ether ethic
etude euro eve evening event evil ewe ewer exam example excess exec exit exotic expat expert expo
extra fable fabric facet fact factor fad failing fair fairy faith faker fakir falcon family famine
fancier fang farce fare farmer fat fate father fault faun fauna fave favor fawn feat feather fee
feeling feint feline fella fellow felon female femur fen fern ferret ferry fete fetus feud fever
fiat fib fiber fiddle fief field fiend fife fifth fifty fig filling filly fin final finch finding
finger fir firefly first firth fist fitter fitting five fiver fixer fjord flack flair flan flask
flat flaw flea fleet flier flint floe flora flue fluid fluke flume flute flux flyer foal fob foe
folder folk folly font food fop foray forest formal fort forte forty forum fossil fount four fourth
fowl foyer franc fraud fray freak freedom friar friend frill fringe frock frog frond front frost
fruit fryer fugue funk fur furor fury futon future gable gadget gaffe gait gal gala galaxy gale
gallon game gamer gamma gamut gang gap garage gate gator gauze gavel gear gecko geek gem gender
gene general genie genre gent geode gerbil germ getup ghost ghoul giant gift gig gill gin ginger
giraffe girl girth gist giver gizmo glade gland glass glen glider glob globe glory glove glyph gnat
gnome gnu goal goat gob goblet goblin god goer going gold goner gong good goody goof goon gopher
gorge gourd gown grad grail grain gram gran grand granite grape graph grass grave gravel gravy gray
grebe green grey grid grief grocer groin grotto grove growth grub guava guest guild guise guitar
gulch gulf gull gully gum gumbo gun guppy guru gutter guy gym gyro habit haft hag hair hake hall
halo ham hamlet hamster hanger hanging hank harbor hare harem harp harpy hart harvest hasp hat
hater haven hawk hay haze hazel header heading hearing heart hearth heater heath heaven height heir
heist hell hello helm helmet helper helping hen henna herb herbal hermit heroic heron hex hiatus
hick high hiker hill hilt hind hip hippo hippy hive hob hobby hobo hock hod holding hole holiday
hollow holly home homer honey hood hoof hoop horde horn hornet horror horse hostel hotel hound hour
housing hovel how hub hubby hue hula hulk hull human hump hunch hunger hunk hunter husk husky hut
hutch hydra hyena hymn ibex ibis icing icon idea ideal idiom idiot idler idol idyll igloo iguana
ilk ill image imam imp inbox inch income index infant ingot injury inlay inlet inn inner input
insect inset inside insight intent intern intro ion iota iris irony island isle islet item ivory
ivy jacket jade jaguar jamb jape jaunt jaw jay jean jeep jelly jersey jester jet jetty jewel jib
jibe jiffy jinx job jock joey joint joist joker jotting joule journey jowl joy jug juice jumbo
jungle junior junta juror jury kale karat kart kayak kazoo kebab keel keeper keg kelp ken kennel
kernel ketch kettle khaki kidney killing kiln kilo kilt kind king kingdom kink kiosk kit kitchen
kite kitten kitty kiwi klutz knack knave knee knell knight knob knoll koala lab lad ladder ladle
lady lager lagoon lair laird lake lam lama lamb lamp lance landing lane lantern lapel laptop larch
lark laser lass lasso latex lath lathe latte lava law lawn lawyer layer lea leader leaflet league
leaning ledge lee leech leek left lefty leg legend lei lemon lemur length lens lentil leopard leper
lesson letter lettuce levee lever liar library lichen lid lido lien lifer lighter lilac lily limb
limbo lime limo linen liner lining lion lip lipid liquid listing liter litre liver living lizard
llama lobby lobe lobster local locker locket locust lode lodging loft logic login logo loin lolly
loner longing loo loon lord lorry loser loss lot lotion lotto lotus lout lover low luau luge lung
lute luxury lynx lyre lyric mac macaw mace machine macro madam mage magnet magpie maid main major
maker making male mall mallet malt mama mamba mammal mane mango mania manner manor manse manta
mantle manual maple marble mare margin marine marker marking marsh mart marten mason mast mat matte
mauve maw maxim mayor maze mead meadow meal meaning meat medal medic medium meeting melee melody
melon member meme memo memory mentor menu mercy mesa metal meteor meter method metre metro middle
midge mike mile mimic miner mineral mini mink minnow minor mint minus minute minx mirror miser
misery mite miter mitt mitten mixer moat mobile mocha mod mode modem mogul molar mole mom moment
mommy money monk monkey monster month mood moon moor mooring moped moral moray morel morn morning
morsel mortal mortar mosaic moss mote motel moth mother motif motion motive motor motto mound
mountain mouth mover movie mower muff muffin mugging mule mum mummy mural muscle museum mushroom
musing mussel must mustard mutt myriad myth naan nacho nadir nanny nape napkin nappy nasal nation
native natural nature nave navel navy nay neck nectar needle nephew nerd nerve nettle newt nib
niche nickel niece night nine ninety ninja ninth nit nix noble nobody node noise nomad noodle nook
noon noose norm normal nose nothing noun nova novel nub nude nugget nuke null nun nut nutmeg nylon
nymph oaf oak oar oat oath oblong oboe ocean ochre octet ode odor office ogre ohm okapi okra oldie
olive omega omen one onion onset onus onyx opal opening opera opium optic option opus oral orange
orb orc orca orchard orchid ore organ orgy origin oriole osprey other otter ounce outfit outing
outlet output outside oval ovary oven over owl owlet owner oxbow oxide oyster packet pact paddy
padre pagan page pager pail painter pairing pal palace pall palm pan panda pane panel pang pansy
panther pantry papa par parcel parent parka parrot parsnip parting partner party past pasta pastel
pastry pasture pasty pate path patio patron pattern patty payee payer pea peach peacock peanut pear
pearl peat pebble pecan peeling peeve pelican pellet pencil penguin penny peony people pepper peril
period person peso pest pesto petal pew phase phony photo phrase piano picking pickle picnic
picture pie piece pier pig pigeon piggy piglet pike pill pillar pillow pink pint pinto piper pirate
pita piton pixel pixie pizza plaid plain plait planet plank planter plate platter player plaza plea
pleb ploy plum plume plural plus plush pocket pod poem poet pointer poker pole policy polka pollen
polyp pond pong pony pooch poodle pope poplar poppy porch pore port portal porter poser posse
poster posting posy potion potter potty pouch powder pox pram prawn prayer prey pride priest prig
prince printer prior prism prison private privy prize pro problem prom prong proof prow proxy prude
psalm pub public puck puddle puffin pug puma pumpkin pun punk pup pupil puppet puppy puree purple
purse puss putt putty pylon pyre quad quail qualm quark quarry quart quay queen quest quill quilt
quip quirk quota rabbi rabbit raccoon racer racket radar radial radio radish raft rafter rag rail
rainbow raindrop raisin ramp ranger ranking rapid rascal rash rat rater rating ratio raven ravine
raving ray razor reader reading realm ream rebel recess recipe red reed reef ref refuge region
regular rein relic relief remedy remote rental rep reptile resin retina revue rhino rhythm rib
ribbon rice riddle rider ridge rifle rift right rill rim rind rink riser rising rite ritual rival
river roach road roan robe robin robot rocket rod rodent rodeo roe rogue role roller roof rook room
rooster rope rose roster rota rotor route rover rowan rower royal rubber ruble ruby ruff rug ruler
ruling rum rumba rumor rump rune rung runner runt rupee ruse rusk rut rye saber sable sac saddle
safari safe safety saga sage sailor saint sake salad sale salmon salon salsa salve samba sandal
sapling sardine sari sash satin satyr sauce saucer sauna savage saver saving savior sax saying scab
scalp scamp scarf scene school science scion scone scope scrum sea seam season sec second secret
sect section sector sedan sedge seedling seer semi senate senator senior sensor sepal sequel serf
serial serif serpent serum server serving sesame setting setup seven sewer sex shack shad shaft
shah shale sham shard shark sharp shaving shawl sheen sheet shell shim shin shire shirt shoal shore
short shot showing shrew shrimp shrine shrub side siding siege sieve sigma silence silk sill silo
silver sinew singer single sinus sir sire siren sister sitar site sitting six sixth sixty skater
skein skier skiff skill skirt skit skua skull skunk sky slab slat slate slave slaw sled sleeve
sleigh slicker slime slob sloe slogan sloop sloth slug slum smith smock snack snafu snail snake
snit snob snout social sock socket sod soda sofa soldier sole solid solo son sonar song sonnet
sorbet sore sorrel sorrow soul soup source sower spa spade spam sparrow spasm spate spear spec
special speck speech sperm sphere spider spiel spine spire spirit spoke spook spool spore sport
spouse spree sprig sprite spruce spud squad squid squirrel stable stag stair stake stat station
statue status stave steak steed steel stein stereo sticky stile stilt stint stoat stoic stone stool
stork story stove straw street stripe stud student studio sty sub subway suede sugar suite suitor
summer summit sump sundae sunrise sunset super supper surface swamp swan swath swede sweet swift
swig sword swot symbol synod synth syrup system tab tabby table tablet taboo taco tad taffy taiga
tail taker tale talent talon tam tamer tang tango tank tansy taper tapir tare tarn tarot tarp tart
tartan task tasting tea teacher teak teal teapot teat teddy tee teen telly temp temper temple tempo
ten tenant tender tendon tenet tenon tenor tent tenth tepee term termite tern terrace terrain
terror theft theme theory theta thicket thigh thing thinner third thirst thirty thistle thong thorn
thought three throat throe throne thrush thug tiara tibia tic ticket tide tier tiff tiger tilde
timber timer timing tin tine tissue tit titan tithe title toad toady toaster toddy toe toff toffee
toga toilet token toll tom tomb tome ton tone toner tongue tonic tonne tool topaz topic topping tor
torch torso tort torte tot totem towel tower town toxin tract tractor trader trainer trait tram
tray treasure treaty tree trend tress triad trial tribe trike trimmer trio triple troll troop trope
trophy trout trove trowel truce truck trumpet trunk truss truth tryst tsar tub tuba tube tuber tuft
tulip tummy tumor tun tuna tundra tuner tunic turbo turf turkey turning turnip turret turtle tusk
tutu tux tweed twelve twenty twerp twig twin twit two tyke typo tyre udder ulcer umbra uncle union
unit unity unknown upper urn usage user vale valet valley valve vamp van vane vanity vapor vase vat
vegan veil vein velvet vendor venom venue verb verbal verse vessel vest vet vial vibe vicar vice
victim video viewer viewing vigil villa village vine vinyl viol viola violet violin viper virtue
virus visa vise vision visitor visor vista visual vixen vocal vodka vogue vole volt volume voter
vowel voyage wad wader wadi wafer waffle wagon waif waist waiter walker wall wallet walnut walrus
wand war ward warden ware warmer warning warren wart wasp watt way weal weapon weasel weaver web
wedding week weekly weevil weft weight weir well welly welt western whale wharf wheat whelk whelp
whiff whim whit white whole wick widow width wig wiki wild wile willow wimp winch window wine wing
winner winning winter wiper wisdom wisp wit witch wizard woe wok womb wombat wonk wood woof wool
word worker working world worm wreath wren wrist writ writer writing wrong yacht yak yam yard yarn
yawl yea year yeast yellow yen yes yeti yew yob yogi yogurt yokel yolk youth yucca yurt zebra zed
zenith zero zest zeta zigzag zipper zit zone zoo
