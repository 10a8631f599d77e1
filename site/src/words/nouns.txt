abbey abode abyss ace ache acid acorn acre action active actor ad adage adder adept adobe adult
aerial affair agate agency agenda agent agony aide aisle album alder ale alias alibi alien alley
alloy almond aloe alpha altar alto amen amount amp anchor ancient angel animal ankle annual anode
ant antenna anthem antler anvil aorta apex aphid apple apricot apron apse arbor arc arcade area
arena aria ark armor army aroma array arrow art article artist ash aside asp aspect aspen asset
aster atlas atoll atom attic auk aunt aura author auto autumn avenue awl axe axle aye babe baby
backing badge badger bagel baker bale ball ballet balloon balm balsa bamboo banana bandit bane
banjo banker banner barb barber bard barge barn baron barrel basic basil basin basket bass batch
bath baton bay beach beacon bead beak beaker bean beard bearing beast beating beauty beaver bedtime
bee beech beer beet beetle behind being belief bell belly bench beret berry berth beta bevy bib
bike bilge bin binary binding birch bird birth bit black blade blanket bleach blip blob bloc blog
blond blonde blossom blue boa boar bod body bog bola bombing bond bone bonnet bonus booking boon
boor booth bot bottle bottom bough bounty bout bowl boy bra brain brand brass brat breath breeze
briar brick bride bridge brief brim brine brink bro bronze brook broom broth brother brow brown
brute buck bucket bud buddy budget buggy bugle bulb bull bullet bully bum bun bunch bung bunk bunny
buoy burger burr bus bush but butler buyer bye byte cab cabbage cabin cable cacao cache cad cadet
cafe cairn cake calling cam camel cameo camera camper canal cancer candle candy cane cannon canoe
canon canopy canyon cape caper captain car carat carbon card career carer cargo carol carp carpet
carrot carton carving case casino cask caste casting castle casual cat cave cavern cedar cell
cellar cello cement cent centre cereal chain chair chalk chamber champ channel chap chapel chapter
chasm cheek cheese chef cherry chest chick chicken chief chili chimp chin chit chive choir chord
chore chorus chum chunk church chute cicada cider cigar cinder cinema circus citizen citrus city
civic clam clan class clause clay cleaner cleat clef cleft clerk client cliff clinic cloak clock
clod closet closing cloth clove clover clown clue coal coating cob cobra cocoa coconut cod coda
coffee cog coil cola cold collar colon colony colt column coma comedy comet comic coming comma
common compost conch condo cone control cookie cooler coop coot cop copper coral cord core corgi
cork corn corner costume cot cottage cotton couch cougar country county coup couple course cousin
cove cow cowl coyote crab crag crane crate crater craving crayon craze creature creed creek crepe
crest crew crib cricket crime crisp critic crone crook crumb crust crux crypt crystal cub cube cud
cuff cult cur curd curry curtain cusp custom cutting cynic cyst czar dad dagger daily dainty dairy
dais daisy dale dame damper dancer danger daughter day dealer dealing dean dear death debit debt
debut decade decal decor decoy deed degree deity deli dell delta deluge demo demon den denim depot
depth desert desk dessert device devil dew diamond diary diesel digit dike dime diner dingo dinner
diode dirge disc disco dish disk ditch ditty diva diver doc doctor dodo doe doer doing doll dollar
dolly dolphin dolt domain dome don donkey donor donut door dough dove dozen dragon drake dram drama
drawer drawing driver drone drove druid drum drunk dryer duct dud dude due duel duet duke dummy
dune duo duty dwarf eagle ear earl earning earth easel eater eddy edible edict editor eel effect
effort egg ego egret eight eighth eighty elbow elder elegy elephant eleven elite elk elm ember
emerald empire emu encore ending enemy energy engine entity entree entry envoy eon epic era errand
error essay estate etching ether ethic eve evening event evil ewe exam example excess exit exotic
expert extra fable fabric facet fact factor fad failing fair fairy faith falcon family famine
fancier fang fare farmer fat fate father fault favor fawn feat feather fee feeling feline fellow
felon female femur fen fern ferret ferry feud fever fib fiber fiddle fief field fiend fife fifth
fifty fig filling fin final finch finding finger fir firefly first fist fitter fitting five fjord
flair flask flat flaw flea fleet flier flint floe flora fluid fluke flute flux flyer foal fob foe
folder folk folly font food forest formal fort forte forty forum fossil four fourth fowl foyer
fraud fray freak freedom friar friend frill fringe frog frond front frost fruit fur fury future
gadget gait gal gala galaxy gale gallon game gamma gang gap garage gate gauze gear gecko geek gem
gender gene general genie genre gent gerbil germ ghost ghoul giant gift gig gill gin ginger giraffe
girl girth gist glade gland glass glen glider globe glory glove gnat gnome gnu goal goat gob goblet
goblin god going gold gong good goon gopher gorge gourd gown grain grand granite grape graph grass
grave gravel gravy gray green grey grid grief grocer grotto grove growth grub guest guild guise
guitar gulf gull gully gum guru gutter guy gym habit hag hall halo ham hamlet hamster hanger
hanging harbor hare harp hart harvest hat haven hawk hay haze hazel header heading hearing heart
hearth heater heath heaven height heir hello helm helmet helper helping hen herb herbal hermit
heroic heron hex hiatus high hiker hill hilt hip hippo hive hob hobby hobo holding hole holiday
hollow holly home honey hood hoof hoop horde horn hornet horror horse hostel hotel hound hour
housing hovel how hub hue hulk hull human hump hunger hunk hunter husk husky hut hutch hyena hymn
icing icon idea ideal idiom idiot idler idol igloo iguana ilk ill image imp inch income index
infant injury inlet inn inner input insect inset inside insight intent intern ion iota iris irony
island isle islet item ivory ivy jacket jade jaguar jamb jaw jay jean jeep jelly jersey jester jet
jetty jewel jinx job joint joist joker jotting journey joy jug juice jumbo jungle junior juror jury
kale kayak keel keeper keg kelp kennel kernel kettle khaki kidney killing kiln kilo kilt kind king
kingdom kink kit kitchen kite kitten kitty kiwi knack knave knee knight knob knoll koala lab lad
ladder ladle lady lager lagoon lair lake lama lamb lamp lance landing lane lantern lapel laptop
larch lark laser lass lasso lath lathe latte lava law lawn lawyer layer lea leader leaflet league
leaning ledge lee leech leek leg legend lei lemon lemur length lens lentil leopard lesson letter
lettuce lever liar library lichen lid lien lighter lilac lily limb lime limo linen liner lining
lion lip liquid listing liter litre liver living lizard llama lobby lobe lobster local locker
locket locust lode lodging loft logic logo loin loner longing loo loon lord lorry loser loss lot
lotion lotus lout lover low lung lute luxury lynx lyre lyric mace machine macro madam mage magnet
magpie maid main major maker making male mall mallet malt mama mammal mane mango mania manner manor
mantle manual maple marble mare margin marine marker marking marsh mart marten mason mast mat maw
mayor maze mead meadow meal meaning meat medal medic medium meeting melody melon member meme memo
memory mentor menu mercy mesa metal meteor meter method metre metro middle mile mimic miner mineral
mini mink minnow minor mint minus minute mirror miser misery mite mitt mitten moat mobile mocha mod
mode mole mom moment money monk monkey monster month mood moon moor mooring moped moral morning
morsel mortal mortar mosaic moss mote motel moth mother motif motion motive motor motto mound
mountain mouth mover movie muffin mugging mule mum mummy mural muscle museum mushroom musing mussel
must mustard mutt myriad myth nadir nanny nape napkin nasal nation native natural nature navy nay
neck nectar needle nephew nerd nerve nettle newt nib niche nickel niece night nine ninety ninja
ninth nit noble nobody node noise nomad noodle nook noon noose norm normal nose nothing noun nova
novel nude nugget nun nut nutmeg nylon nymph oaf oak oar oat oath oblong oboe ocean ochre octet ode
odor office ogre ohm okra olive omega omen one onion onset onus onyx opal opening opera optic
option opus oral orange orb orc orca orchard orchid ore organ origin oriole osprey other otter
ounce outfit outing outlet output outside oval oven over owl owner oxide oyster packet pact pagan
page pail painter pairing pal palace palm pan panda pane panel pang pansy panther pantry papa par
parcel parent parka parrot parsnip parting partner party past pasta pastel pastry pasture pasty
pate path patio patron pattern pea peach peacock peanut pear pearl peat pebble pecan peeling
pelican pellet pencil penguin penny peony people pepper peril period person pest pesto petal pew
phase phony photo phrase piano picking pickle picnic picture pie piece pier pig pigeon piglet pike
pill pillar pillow pink pint piper pirate pita pixel pixie pizza plaid plain planet plank planter
plate platter player plaza plea ploy plum plume plural plus plush pocket pod poem poet pointer pole
policy polka pollen pond pony poodle pope poplar poppy porch pore port portal porter poster posting
potion potter pouch powder pram prawn prayer prey pride priest prince printer prior prism prison
private prize pro problem prom prong proof prow proxy psalm pub public puck puddle puffin pug puma
pumpkin pun pup pupil puppet puppy purple purse putty pylon pyre quad quail quarry quart quay queen
quest quill quilt quip quirk quota rabbit raccoon racer racket radar radial radio radish raft
rafter rag rail rainbow raindrop raisin ramp ranger ranking rapid rascal rash rat rater rating
ratio raven ravine raving ray reader reading realm ream rebel recess recipe red reed reef ref
refuge region regular rein relic relief remedy remote rental rep reptile resin retina rhino rhythm
rib ribbon rice riddle rider ridge rifle rift rill rim rind rink riser rising rite ritual rival
river road roan robe robin robot rocket rod rodent rodeo roe rogue role roller roof rook room
rooster rope rose roster rotor route rover royal rubber ruby rug ruler ruling rum rumor rump rune
rung runner runt ruse rut rye saber sable sac saddle safari safe safety saga sage sailor saint
salad sale salmon salon salsa sandal sapling sardine sari sash satin sauce saucer sauna savage
saving savior sax saying scab scalp scarf scene school science scion scone scope sea seam season
sec second secret sect section sector sedan sedge seedling seer semi senate senator senior sensor
sequel serf serial serpent serum server serving sesame setting setup seven sewer sex shack shaft
shale sham shard shark sharp shaving shawl sheen sheet shell shin shire shirt shoal shore short
shot showing shrew shrimp shrine shrub side siding siege sieve silence silk sill silo silver sinew
singer single sir sire siren sister sitar site sitting six sixth sixty skater skier skill skirt
skit skull skunk sky slab slat slate sled sleeve sleigh slicker slime slob sloe slogan sloth slug
slum smock snack snail snake snob snout social sock socket sod soda sofa soldier sole solid solo
son sonar song sonnet sorbet sore sorrel sorrow soul soup source spa spade spam sparrow spasm spear
special speck speech sphere spider spine spire spirit spoke spool spore sport spouse sprig sprite
spruce spud squad squid squirrel stable stag stair stake station statue status steak steed stereo
sticky stile stilt stoat stoic stone stool stork story stove straw street stripe stud student
studio sty sub subway suede sugar suite suitor summer summit sundae sunrise sunset super supper
surface swamp swan sweet swift sword symbol syrup system tab tabby table tablet taboo taco tad tail
taker tale talent talon tamer tang tango tank taper tapir tarn tarp tart tartan task tasting tea
teacher teal teapot tee teen temper temple tempo ten tenant tender tendon tenet tenor tent tenth
term termite tern terrace terrain terror theft theme theory thicket thigh thing thinner third
thirst thirty thistle thorn thought three throat throne thrush tiara tic ticket tide tier tiger
timber timer timing tin tine tissue title toad toaster toe toffee toga toilet token toll tom tomb
tome ton tone tongue tonic tool topic topping tor torch torso tot totem towel tower town toxin
tract tractor trader trainer trait tram tray treasure treaty tree trend triad trial tribe trimmer
trio triple troll troop trophy trout trove trowel truce truck trumpet trunk truth tsar tub tuba
tube tuber tuft tulip tummy tun tuna tundra tuner tunic turf turkey turning turnip turret turtle
tusk tux tweed twelve twenty twig twin twit two tyre udder ulcer uncle union unit unknown upper urn
usage user vale valet valley valve van vane vanity vapor vase vat vegan veil vein velvet vendor
venom venue verb verbal verse vessel vest vet vial vibe vice victim video viewer viewing vigil
villa village vine vinyl viola violet violin viper virtue virus visa vision visitor visor vista
visual vixen vocal vodka vogue vole volt volume voter vowel voyage wad wafer waffle wagon waif
waist waiter walker wall wallet walnut walrus wand war ward warden ware warmer warning warren wart
wasp watt way weapon weasel weaver web wedding week weekly weevil weight weir well western whale
wharf wheat whiff whim white whole wick widow width wig wild willow window wine wing winner winning
winter wisdom wisp wit witch wizard woe wok womb wombat wood woof wool word worker working world
worm wreath wren wrist writer writing wrong yacht yak yam yard yarn yea year yeast yellow yen yes
yeti yew yogurt yolk youth yurt zebra zed zenith zero zest zigzag zipper zone zoo
