abbey abode ace ache acid acorn acre actor adage adder adult agent aide aisle album alder ale alibi
alien alley alloy almond aloe altar alto amount amp anchor angel animal ankle anode ant antenna
anthem antler anvil aorta apex aphid apple apricot apron apse arbor arc area arena aria ark armor
army aroma array arrow art article artist ash asp aspect aspen asset aster atlas atoll atom attic
auk aunt aura author auto autumn avenue awl axe axle babe baby badge badger bagel baker bale ball
ballet balloon balm bamboo banana bandit bane banjo banker banner barb barber bard barge barn baron
barrel basil basin basket bass batch bath baton bay beach beacon bead beak beaker bean beard beast
beaver bee beech beer beet beetle bell belly bench beret berry berth bib bike bin birch bird blade
blanket blip blob bloc blog blossom boa boar bod body bog bola bond bone bonnet bonus boon boor
booth bot bottle bottom bough bout bowl boy bra brain brand brat breath breeze brick bride bridge
brim bro brook broom broth brother brow brute buck bucket bud buddy budget buggy bugle bulb bull
bullet bum bun bunch bung bunk bunny buoy burger burr bus bush butler buyer byte cab cabbage cabin
cable cad cadet cafe cairn cake cam camel cameo camera camper canal cancer candle candy cane cannon
canoe canon canopy canyon cape caper captain car carat card career carer cargo carol carp carpet
carrot carton case casino cask caste castle cat cave cavern cedar cell cellar cello cent cereal
chain chair chalk chamber champ channel chap chapel chapter chasm cheek cheese chef cherry chest
chick chicken chief chili chimp chin chit chive choir chord chore chorus chum chunk church chute
cicada cider cigar cinder cinema circus citizen city clam clan class clause clay cleat clef clerk
client cliff clinic cloak clock clod closet cloth clove clover clown clue coal cob cobra cocoa
coconut cod coda coffee cog coil cola collar colon colony colt column coma comedy comet comic comma
compost conch condo cone cookie coop coot cop copper coral cord core corgi cork corn corner costume
cot cottage cotton couch cougar country county couple course cousin cove cow cowl coyote crab crag
crane crate crater crayon creature creed creek crepe crest crew crib cricket crime critic crone
crook crumb crust crypt crystal cub cube cud cuff cult cur curd curtain cusp cynic cyst czar dad
dagger daily dairy daisy dale dame dancer danger daughter day dealer dean debt decade decal decoy
deed degree deity deli dell delta demo demon den depot desert desk dessert device devil diamond
diary digit dike dime diner dingo dinner diode disc disco dish disk ditch diva diver doc doctor
dodo doe doll dollar dolphin dolt domain dome don donkey donor donut door dough dove dozen dragon
drake dram drama drawer driver drone druid drum dryer duct dud dude due duel duet duke dune duo
duty dwarf eagle ear earl earth easel eater eddy edict editor eel effect effort egg ego egret eight
eighth elbow elder elephant elite elk elm ember empire emu enemy engine entree entry envoy eon epic
era errand error essay estate ether ethic eve event ewe exam exit expert extra fable fabric facet
fact factor fad fairy faith falcon family fang fare farmer fate father fault fawn feat feather fee
fellow felon female femur fen fern ferret ferry feud fever fib fiber fiddle fief field fiend fife
fifth fig fin finch finger fir firefly fist five fjord flask flaw flea fleet flier floe fluid fluke
flute flyer foal fob foe folder folk font food forest fort forum fossil four fowl foyer fraud fray
friar friend fringe frog front frost fruit fur fury future gadget gait gal gala galaxy gale gallon
game gang gap garage gate gear gecko geek gem gender gene genie genre gent gerbil germ ghost ghoul
giant gift gig gill gin ginger giraffe girl glade gland glass glen glider globe glory glove gnat
gnome gnu goal goat gob goblet goblin god gong goon gopher gorge gourd gown grain granite grape
graph grass grave gravy grid grocer grotto grove grub guest guild guitar gulf gull gully gum guru
gutter guy gym habit hag hall halo ham hamlet hamster hanger harbor hare harp hart harvest hat
haven hawk hay header heart heater heath heaven heir helm helmet helper hen herb hermit heron hex
hiker hill hip hippo hive hob hobby hobo hole holiday holly home honey hood hoof hoop horde horn
hornet horror horse hostel hotel hound hour hovel hub hue hulk hull human hump hunk hunter husk
husky hut hutch hyena hymn icon idea ideal idiom idiot idol igloo iguana image imp inch income
index infant inlet inn input insect inset inside insight intern ion iota iris irony island isle
islet item ivy jacket jade jaguar jamb jaw jay jean jeep jelly jersey jester jet jetty jewel jinx
job joint joist joker journey joy jug juice jungle juror jury kale kayak keel keeper keg kelp
kennel kernel kettle kidney kiln kilo kilt king kingdom kink kit kitchen kite kitten kiwi knack
knave knee knight knob knoll koala lab lad ladder ladle lady lager lagoon lair lake lama lamb lamp
lance lane lantern lapel laptop larch lark laser lass lasso lath lathe latte law lawn lawyer layer
lea leader leaflet league ledge lee leech leek leg legend lei lemon lemur length lens lentil
leopard lesson letter lettuce lever liar library lichen lid lien lilac lily limb lime limo linen
liner lion lip liter litre liver lizard llama lobby lobe lobster locker locket locust lode loft
logo loin loner loo loon lord lorry loser loss lot lotion lotus lout lover lung lute lynx lyre
lyric mace machine mage magnet magpie maid maker male mall mallet malt mama mammal mane mango
manner manor mantle maple marble mare margin marker marsh mart marten mason mast mat maw mayor maze
mead meadow meal meat medal medic medium melody melon member meme memo memory mentor menu mercy
mesa metal meteor meter method metre metro middle mile miner mineral mink minnow minor mint minute
mirror miser mite mitt mitten moat mod mode mole mom moment money monk monkey monster month mood
moon moor moral morning morsel mortar mosaic moss mote motel moth mother motif motion motive motor
motto mound mountain mouth mover movie muffin mule mum mummy mural muscle museum mushroom mussel
mustard mutt myth nanny nape napkin nation native nature navy neck nectar needle nephew nerd nerve
nettle newt nib niche nickel niece night nine ninja ninth nit node noise nomad noodle nook noose
norm nose noun nova novel nugget nun nut nymph oaf oak oar oat oath oboe ocean octet ode odor
office ogre ohm okra olive omen one onion onset opal opera option orange orb orc orca orchard
orchid ore organ origin oriole osprey otter ounce outfit outlet output oval oven owl owner oxide
oyster packet pact page pail painter pal palace palm pan panda pane panel pang pansy panther pantry
papa par parcel parent parka parrot parsnip partner party pasta pastel pastry pasture pate path
patio patron pattern pea peach peacock peanut pear pearl peat pebble pecan pelican pellet pencil
penguin penny peony pepper peril period person pest pesto petal pew phase photo phrase piano pickle
picnic picture pie piece pier pig pigeon piglet pike pill pillar pillow pint piper pirate pita
pixel pixie pizza planet plank planter plate platter player plaza plea ploy plum plume pocket pod
poem poet pointer pole pond pony poodle pope poplar poppy porch pore port portal porter poster
potion potter pouch powder pram prawn prayer prey pride priest prince printer prism prison prize
pro problem prom prong proof prow proxy psalm pub puck puddle puffin pug puma pumpkin pun pup pupil
puppet puppy purse pylon pyre quail quart quay queen quest quill quilt quirk quota rabbit raccoon
racer racket radar radio radish raft rafter rag rail rainbow raindrop raisin ramp ranger rascal
rash rat rater raven ravine ray reader realm ream rebel recipe reed reef ref region rein relic rep
reptile resin retina rhino rib ribbon riddle rider ridge rifle rift rill rim rind rink riser rite
rival river road robe robin robot rocket rod rodent rodeo roe rogue role roller roof rook room
rooster rope rose roster rotor route rover rubber ruby rug ruler rum rump rune rung runner runt
ruse rut rye saber sac saddle safari saga sage sailor saint salad sale salmon salon salsa sandal
sapling sardine sari sash satin sauce saucer sauna savior scab scalp scarf scene school scone scope
sea seam season sec secret sect section sector sedan sedge seedling senate senator senior sensor
sequel serf serpent serum server sewer shack shaft shale shard shark shawl sheet shell shin shire
shirt shoal shore shrew shrimp shrine shrub side siege sill silo sinew singer sir sire siren sister
sitar site sixth skater skirt skit skull skunk sky slab slat slate sleeve sleigh sloe slogan sloth
slug slum snack snail snake snob sock socket sod soda sofa soldier sole son sonar song sonnet soul
soup source spa spade sparrow spasm spear speck sphere spider spine spire spirit spool spore sport
spouse sprig sprite spruce spud squad squid squirrel stag stair stake station statue steak steed
stile stilt stoat stone stool story stove straw street stripe stud student studio sty sub subway
sugar suite suitor summer summit sunrise sunset supper swamp swan sword symbol syrup system tab
table tablet taco tad tail tale talent talon tang tank taper tapir tarn tarp task tea teacher teal
teapot tee teen temper temple tempo ten tenant tendon tenet tenor tent tenth term termite tern
terrace terror theft theme theory thicket thigh thing third thistle thorn three throat throne
thrush tiara tic ticket tide tier tiger timber timer tin tine title toad toaster toe toffee toga
toilet token toll tom tomb tome ton tone tongue tonic tool topic tor torch torso tot totem towel
tower town toxin tract tractor trader trainer trait tram tray treasure treaty tree trend triad
trial tribe trio troll troop trophy trout trowel truce truck trumpet trunk truth tsar tub tuba tube
tuber tuft tulip tummy tun tuna tuner tunic turkey turnip turret turtle tusk tux twig twin two tyre
udder ulcer uncle union unit urn user vale valet valley valve van vane vapor vase vat veil vein
vendor venue verb verse vessel vest vet vial vibe vice victim video viewer villa village vine viola
violet violin viper virus visa vision visitor visor vista vixen vole volt volume vowel voyage wad
wafer waffle wagon waif waist waiter walker wall wallet walnut walrus wand war ward warden ware
warren wart wasp watt way weapon weasel weaver web week weevil weight weir whale wharf wheat whim
wick widow width wig willow window wine wing winner winter wisp wit witch wizard woe wok womb
wombat wood wool word worker world worm wren wrist writer yacht yak yam yard yarn year yeast yeti
yew yolk youth yurt zebra zero zest zipper zone zoo
