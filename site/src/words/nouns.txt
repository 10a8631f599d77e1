aardvark abacus abbey abbot abdomen ability abode abscess absence abuser abyss academy accident
account ace ache acid acme acorn acre acrobat acronym acrylic action active actor actress ad adage
adapter adder addict address adept adieu admiral admirer adobe adult advent adverb advert adviser
advisor adze aerial aerie aerosol affair affix affront agate agave agency agenda agent agony aide
ailment airbag airfare airline airlock airplane airport airship airway aisle albino album alcohol
alcove alder ale algebra alias alibi alien alkali allergy alley alloy allure almanac almond aloe
aloha alp alpaca alpha alphabet altar alto alum amateur amen amenity amigo amnesty amount amp
amulet anagram analog analogy analyst anatomy ancestor anchor anchovy ancient android anemone angel
angler angst animal ankle anklet annex annual annuity anode anomaly anorak ant ante antenna anthem
anthill anti antic antique antler antonym anus anvil anxiety aorta apex aphid apology apostle app
apple apricot apron apse aquarium aquifer arbiter arbor arc arcade archer archive archway area
arena argot aria ark armada armband armchair armful armor armory armour armpit armrest army aroma
array arrival arrow arsenal art artery article artisan artist artwork ascent ash ashtray aside asp
aspect aspen asphalt aspirin ass assault asset aster asylum atheist athlete atlas atoll atom atrium
attic attire auction auditor auger augur auk aunt auntie aura aurora author auto autumn avatar
avenger avenue average aviary aviator avocado awl awn awning axe axiom axle aye azalea babe baboon
baby backer backing backlog backpack backup baddie badge badger bagel baggie bagpipe bailiff bairn
baker bakery balcony bale baler ball ballad ballast ballet balloon ballot balm balsa bamboo banana
bandage bandit bane banger bangle banjo banker banner banquet banshee bap baptism barb barbell
barber bard bargain barge barista barmaid barn baron barrack barrage barrel barrier basic basil
basin basket bass bassoon bastion batch bath bather bathmat bathtub batik baton battery bauble bay
bayonet bayou bazaar bazooka beach beacon bead beagle beak beaker bean beanbag beanie beard bearer
bearing beast beater beating beau beauty beaver bedbug bedpost bedrock bedroll bedroom bedside
bedtime bee beech beehive beeline beeper beer beet beetle beggar begonia behest behind being belfry
belief bell belle belly beloved bench benefit bequest beret berg berm berry berth beryl beta bevel
bevy bib bible bicep bicycle bidder bidet bier bigot bike biker bikini bilge billion bin binary
binder binding binge biopsy biped biplane birch bird birdie birth biscuit bishop bistro bit biter
black bladder blade blah blanket blaster blazer bleach blemish blender blight blimp blinker blip
blister blob bloc blocker blog blogger bloke blond blonde bloomer blooper blossom blotch blotter
blouse blower blowout blue blunder blurb boa boar boarder boater bobbin bobble bobcat bobsled bod
bodice body bog bogey boiler bola bole boll bollard bolster bomber bombing bonanza bonbon bond bone
bonfire bongo bonnet bonsai bonus bookend booking booklet boomer boon boor booster booth bootleg
booty borer borough bosom bot bottle bottom bough boulder bouncer bounty bouquet bout bovine bowel
bower bowl bowler boxcar boxer boy boycott boyhood bozo bra bracket bract brain bramble brand
brandy brass brat bravo brazier breadth breaker breakup breast breath breeder breeze brewer brewery
briar bribe brick bridal bride bridge bridle brief brier brig brigade brigand brim brine brink
brisket bristle bro brocade broiler broker brolly bronco bronze brooch brook broom broth brother
brow brown brownie browser brunch brute buck bucket bud buddy budget budgie buffer buffet buffoon
buggy bugle bugler builder buildup bulb bull bulldog bullet bullock bully bulrush bulwark bum
bumper bumpkin bun bunch bung bunion bunk bunker bunny bunting buoy burden bureau burger burglar
burial burner burnout burr burrito burro bus bush bushel busker but butcher butler butte buttock
buyer buzzard buzzer bye bygone bylaw bypass byre byte byway cab cabal cabaret cabbage cabby cabin
cabinet cable caboose cacao cache cad caddie caddy cadence cadet cadre cafe cairn cake caliber
caller calling calorie cam camel cameo camera camper campus canal canary cancer candle candy cane
canine cannon canoe canon canopy cant canteen canto canvas canyon cape caper capital capon capsule
captain caption captive car carafe caramel carat caravan carbon carcass card career carer caress
cargo caribou carload carob carol carp carpet carpool carport carrier carrot cartel carton cartoon
carver carving cascade case cashew cashier casing casino cask casket caste caster casting castle
casual cat catalog catcall catcher caterer cathode catkin catnap catwalk caucus caution cave caveat
cavern caviar cavity cay cedar ceiling cell cellar cellist cello cement censor census cent centaur
centre century ceramic cereal chain chair chalet chalice chalk chamber champ changer channel chap
chapel chapter charade charger chariot charity charmer charter chaser chasm chateau cheater checker
checkup cheddar cheek cheerio cheese cheetah chef chemist cheque cherry cherub chest chevron chick
chicken chief chili chimney chimp chin chino chisel chit chive choice choir choker chopper chord
chore chorus chow chowder chrome chuckle chum chump chunk church chute chutney cicada cider cigar
cinch cinder cinema cipher circuit circus cistern citadel citizen citrus city civet civic clam clan
claret class classic clause clay cleaner cleanup cleat cleaver clef cleft cleric clerk cliche
clicker client cliff climate climax climber clime clinic clipper clique cloak clock clod closet
closeup closing closure cloth clout clove clover clown clue coal coaster coating cob cobbler cobra
cobweb cockle cockpit cocoa coconut cocoon cod coda coder coffee coffer coffin cog cognac cohort
coif coil coinage coke cola cold collage collar college collie cologne colon colonel colony colour
colt column coma combat combo comedy comer comet comic coming comma comment common commune commute
compact company compass compiler complex compost comrade conceit concept concern concert conch
condo condor conduit cone conga conifer consent console consort consul contact content contest
context contour control convent convict convoy cooker cookie cookout coolant cooler coop coot cop
copier copilot copper copse copycat coral cord cordial cordon core corgi cork corm corn corncob
cornea corner cornet cornice coroner coronet corpse corral corsage corset costume cot cottage
cotton couch cougar council counsel counter country county coup coupe couple couplet coupon courier
course cousin cove coven covey cow coward cowbell cowboy cowgirl cowhand cowl cowshed cowslip cox
coyote crab cracker crag crane cranium cranny crate crater cravat craving crawler crayon craze
creamer creator creature credo creed creek creel creeper creme crepe crest crevice crew crib crick
cricket crier crime crimson crisp critic critter crock crocus croft crone crony crook croquet croup
crouton crowbar cruelty cruet cruiser crumb crumpet crusade crusher crust crutch crux crybaby crypt
crystal cub cube cubicle cubit cuckoo cud cudgel cuff cuisine culprit cult culture culvert cupcake
cupful cupid cuppa cur curate curator curd curfew curie curio curler currant current curry cursor
curtain curtsy cushion cusp custard custom cutback cuticle cutie cutlass cutlet cutoff cutout
cutter cutting cyborg cyclist cyclone cygnet cymbal cynic cypress cyst czar dace dad daddy daemon
dagger dahlia daily dainty dairy dais daisy dale dame damper damsel dancer dandy danger darling
datum daughter day deacon deadpan dealer dealing dean dear death debacle debater debit debt debtor
debut decade decaf decal deceit decibel decimal decoder decor decoy decree deed default defect
defence defense deficit degree deity deli dell delta deluge demise demo demon den denial denim
denizen density dentist denture deposit depot depth deputy derby descent desert desk desktop despot
dessert destiny deuce device devil devotee dew dewdrop dhow diadem diagram dialect dialog diamond
diaper diary diesel dieter digger digit dignity dike dilemma dill dime dimple dinar diner dinghy
dingo dinner diocese diode diploma dipper dirge dirk disc disco discord discus disease dish disk
dislike dispute ditch ditty diva divan diver divider divisor divorce divot doc docket doctor dodger
dodo doe doer doggy dogma doily doing doll dollar dollop dolly dolphin dolt domain dome don donkey
donor donut doodle door doormat doorway dope dork dorm dory dosage dossier doubter dough doughnut
dove dowel dowry dozen dragon drake dram drama drapery draught drawer drawing drawl dray dreamer
dresser drifter drinker driver drizzle droid drone droplet dropout dropper dross drought drove
druid drum drummer drunk dryad dryer ducat duchess duchy duct dud dude due duel duet duff dugout
duke dummy dun dunce dune dungeon duo duplex dustbin duster dustpan duty duvet dwarf dweeb dweller
dyer dynamic dynamo dynasty eagle eaglet ear earache earbud eardrum earful earl earlobe earmuff
earner earning earplug earring earth earwig easel eatable eater eatery eave echelon eclair eclipse
economy ecstasy eddy edger edible edict edifice edition editor eel effect effigy effort egg eggcup
egghead eggnog ego egret eider eight eighth eighty eland elastic elbow elder elector elegy element
elephant eleven elite elixir elk ell ellipse elm embassy ember emblem embrace embryo emcee emerald
emir emoji emotion emperor empire empress emu enamel enclave encore ending enema enemy energy
engine enigma enmity ennui enquiry ensign entity entrant entree entry envoy enzyme eon epee epic
epigram episode epistle epitaph epithet epoxy equator equine equinox equity era eraser erasure
ermine erosion errand error essay essence estate ester estuary etching ether ethic ethnic etude
eulogy euro evacuee evasion eve evening event evil ewe ewer exam example excerpt excess exhaust
exhibit exit exodus exotic expanse expat expense expert exploit expo exponent express extent extra
extract extreme eyeball eyebrow eyelash eyelet eyelid eyesore fable fabric facade facet facial fact
faction factor factory faculty fad failing failure fair fairway fairy faith fajita faker fakir
falcon fallacy family famine fanatic fancier fanfare fang fantasy farce fare farmer fascist fashion
fat fate father fathom fatigue faucet fault faun fauna favor favour fawn feat feather feature
federal fedora fee feeder feeler feeling feint feline fella fellow felon felony female femur fen
fencer fender fern ferret ferry fete fetus feud fever fiance fiancee fiasco fiat fib fibber fiber
fibre fiction fiddle fiddler fief field fielder fiend fiesta fife fifteen fifth fifty fig fighter
figment filler fillet filling filly fin final finale finance finch finder finding finery finger fir
firearm firefly first firth fishery fishnet fissure fist fistful fitter fitting five fiver fixer
fixture fjord flack flagon flair flan flange flannel flask flat flavor flavour flaw flea fleece
fleet flicker flier flight flint flipper floe floppy flora floret florist flue fluid fluke flume
flurry flute flux flyer flyover foal fob foe fogey foghorn foible folder folk folly fondue font
food foodie footer footing fop forager foray forearm foreleg forest forfeit forger forgery forkful
formal format formula fort forte fortune forty forum fossil founder foundry fount four fourth fowl
foxhole foxtrot foyer fractal frailty franc fraud fray freak freckle freebie freedom freeway
freezer freight frenzy fresco friar fridge friend frieze frigate fright frill fringe fritter frock
frog frond front frost fruit fryer fuchsia fugue fulcrum funeral funfair funk funnel fur furlong
furnace furor furrier furrow fury fusion futon future gable gadfly gadget gaff gaffe gaggle gaiety
gait gaiter gal gala galaxy gale gallant galleon gallery galley gallon gambit gambler game gamer
gamma gamut gander gang gangway gannet gantry gaol gap garage garland garment garnet garnish garret
garter gasket gate gateau gateway gator gauze gavel gazebo gazelle gazette gear gearbox gecko geek
geezer gelding gem gender gene general generic genie genius genome genre gent geode gerbil germ
gesture getaway getup geyser gherkin ghetto ghost ghoul giant gibbon gift gig gill gimmick gin
ginger giraffe girder girdle girl girth gist giver gizmo gizzard glacier glade gland glass glen
glider glimmer glimpse glitch glob globe globule glory glove glutton glyph gnat gnome gnu goal
goalie goat goatee gob goblet goblin god goddess godsend godson goer goggle going gold golfer
gondola goner gong good goodbye goody goof goon gopher gorge gorilla gosling gospel gossip gourd
gourmet gown grader grail grain gram grammar gran granary grand grandma grandpa grange granite
granny granule grape graph graphic grass grater grating grave gravel gravy gray grease grebe green
gremlin grenade grey grid griddle grief griffin grille grimace grinder grizzly grocer grocery groin
groove grotto grouch grouse grove grower grownup growth grub grudge grump guava guest guffaw guild
guinea guise guitar gulch gulf gull gullet gully gum gumbo gumdrop gun gunboat gunner gunshot guppy
guru gutter guy gym gymnast gyro habit habitat hacker hacksaw haddock haft hag haggis hair haircut
hairdo hairnet hairpin hake halibut hall hallway halo halter ham hamlet hammock hamster handbag
handful handgun handler handout handsaw handset hangar hanger hanging hangout hank hankie harbor
harbour hardhat hare harem harmony harness harp harpist harpoon harpy hart harvest hashtag hasp
hassle hat hatchet hater hatred hatter haunch haven hawk hawker hay hayloft hayride hazard haze
hazel header heading headset healer hearing hearse heart hearth heater heath heathen heather heaven
heckler hectare heifer height heir heiress heist helipad hell hello helm helmet helper helping
hemline hemlock hen henna herald herb herbal herder heresy heretic hermit hernia heroic heroine
heron herring hex hexagon heyday hiatus hiccup hickory hideout hider high highway hiker hill
hillock hilltop hilt hind hip hippie hippo hippy hipster hitter hive hoagie hoarder hob hobby hobo
hock hod holder holding holdup hole holiday hollow holly homage home homily homonym honey honour
hood hoodie hoodlum hoof hoop hooter hopeful hopper horde horizon hormone horn hornet horror horse
hospice hostage hostel hostess hotbed hotel hothead hotkey hotline hotshot hound hour housing hovel
how hub hubbub hubby hubcap hue hula hulk hull human humbug humour hump hunch hundred hunger hunk
hunter hurrah husband husk husky hustler hut hutch hybrid hydra hydrant hyena hymn hymnal hyphen
ibex ibis iceberg icebox icecap icicle icing icon idea ideal idiocy idiom idiot idler idol idyll
igloo iguana ilk ill illegal illness image imam imp impala impasse implant impress imprint impulse
inbox inch incisor incline income index indie infamy infant inferno inflow influx ingot inhaler
initial injury inkling inkwell inlay inlet inmate inn inner inning input inquest inquiry inroad
insect inset inside insider insight insole instant instep insurer intake integer intent interim
intern intro invader invalid inverse invoice ion iota iris irony island isle islet isotope isthmus
italic item ivory ivy jackal jackdaw jacket jackpot jade jaguar jailer jalopy jamb janitor jape
jasmine jaunt javelin jaw jawbone jay jean jeep jelly jersey jester jet jetty jewel jeweler jib
jibe jiffy jigsaw jinx job jockey joey jogger joiner joint joist joker jotter jotting joule journal
journey jowl joy joyride jubilee jug juggler juice juicer jukebox jumbo jumper jungle junior
juniper junta jurist juror jury justice kale karaoke karat kart kayak kazoo kebab keel keeper keg
kelp kennel kerb kernel kestrel ketch ketchup kettle keyhole keynote keypad keyword khaki kicker
kickoff kiddie kiddo kidney killer killing killjoy kiln kilo kilt kimono kind king kingdom kingpin
kink kinship kiosk kipper kit kitchen kite kitten kitty kiwi klutz knack knave knee kneecap knell
knight knob knocker knoll knuckle koala kumquat lab laborer labour lackey lacquer lad ladder laddie
ladle lady ladybug lager lagoon lair laird lake lam lama lamb lamp lance lancer lander landing lane
lantern lanyard lapel laptop lapwing larch larder lark lasagna laser lass lassie lasso latex lath
lathe latrine latte lattice laundry laurel lava law lawn lawsuit lawyer layer layoff layout layover
layup lea leader leaflet league leakage leaning learner leather lectern lecture ledge ledger lee
leech leek leeway left lefty leg legacy legend legion legume lei lemming lemon lemur lender length
lens lentil leopard leotard leper lesbian lesion lesson letdown letter lettuce letup levee lever
lexicon liaison liar liberal liberty library licence license lichen lid lido liege lien lifer
liftoff lighter lilac lily limb limbo lime limo limpet linden lineage linen liner lineup lining
linkage linnet lintel lion lioness lip lipid liqueur liquid liquor listing litany liter literal
litre liturgy liver livery living lizard llama loader loafer lobby lobe lobster local locale locker
locket lockout lockup locust lode lodger lodging loft logbook logger logic login logjam logo logout
loin lolly loner longbow longing loo lookout lookup loon loony looter lord lorry loser loss lot
lotion lottery lotto lotus lout lover low lowland loyalty lozenge luau luge lullaby lunacy lunatic
lung lurker lute luxury lynx lyre lyric macaw mace machete machine macro madam madcap maestro mafia
mage magenta maggot magnate magnet magpie maid maiden mailbag mailbox mailer main majesty major
maker makeup making malady male mall mallard mallet malt mama mamba mambo mammal mammoth manager
manatee mandate mane manger mango manhole manhunt mania maniac manner manor manse mansion manta
mantel mantis mantle mantra manual manure maple marble marcher mare margin marina marine mariner
marker marking markup marlin marmot marquee marrow marsh marshal mart marten martini martyr mascara
mascot mason massage mast mastiff mat matador matinee matron matte mauve maw maxim maximum mayfly
mayor maypole maze mead meadow meal meanie meaning meat medal meddler median medic medical medium
medley meeting melee melody melon member meme memento memo memoir memory mentor menu mercy merger
mermaid mesa message metal meteor meter method metre metric metro microbe midday midden middle
midge midriff midterm midweek migrant mile mileage militia miller millet million mimic minaret
mindset miner mineral mini minibus minimum minion minivan mink minnow minor mint minuet minus
minute minx miracle mirage mirror misdeed miser misery misfit mishap missile mission misstep mister
misuse mite miter mitt mitten mixer mixture moat mobile mobster mocha mockery mod mode modem
modifier module mogul molar mole mollusk mom moment mommy money mongrel monitor monk monkey monocle
monsoon monster montage month monthly mood moon moor moorhen mooring moped moral moray morel morgue
morn morning morrow morsel mortal mortar mosaic mosque moss mote motel moth mother motif motion
motive motor motto mould mound mountain mourner mousse mouth movable mover movie mower muff muffin
muffler mugger mugging mugshot mule mullet mum mummy mural murder muscle museum mushroom musical
musing musket muskrat muslin mussel must mustang mustard mutant mutiny mutt muzzle myna myriad
mystery mystic myth naan nacho nadir nana nanny nape napkin nappy narwhal nasal nation native
natural nature naught nave navel navy nay neap neck necktie nectar needle nephew nerd nerve netting
nettle network neuron neutral neutron newbie newborn newt nib nicety niche nickel niece night
nightie nine ninety ninja ninny ninth nipple nit nitrate nitwit nix noble nobody node nodule noise
nomad nominee noodle nook noon noose norm normal nose nostril notable notary notepad nothing notion
nougat nought noun nova novel novella novelty novice nozzle nuance nub nude nugget nuke null
numeral nun nuptial nursery nut nutmeg nylon nymph oaf oak oar oat oath obelisk oblique oblong oboe
ocean ocelot ochre octagon octave octet octopus oddball oddity ode odor odour odyssey offence
offense office officer offside ogre ohm okapi okra oldie olive omega omelet omen omnibus one onion
onset onus onyx opal opener opening opera opinion opium opossum optic option opus oracle oral
orange oration orator orb orc orca orchard orchid ordeal orderly ordinal ore organ organic orifice
origin oriole orphan osprey ostrich other otter ottoman ounce outage outcast outcome outcrop outcry
outfit outflow outing outlaw outlay outlet outline outlook outpost output outrage outset outside
oval ovary ovation oven over overall overlay owl owlet owner oxbow oxide oyster pacer package
packer packet pact paddock padlock padre paella pagan page pageant pager pagoda pail painter
pairing pajama pal palace palate palette pall pallet palm pan panacea pancake panda pane panel pang
pannier pansy panther pantry papa papaya paprika par parable paradox paragon parapet parasol parcel
parent pariah parish parity parka parkway parlor parlour parody parrot parser parsnip parson
partial parting partner party passage passive past pasta pastel pastime pastor pastry pasture pasty
pate patent path pathway patient patio patriot patron patter pattern patty pauper payback payday
payee payer payload payment payoff payout payroll pea peach peacock peanut pear pearl peasant peat
pebble pecan pedant peddler pedlar peeler peeling peeve pelican pellet pelvis penalty penance
pencil pendant penguin penis pennant penny pension peon peony people pepper percent perfume peril
period person persona peso pest pestle pesto petal petrel petrol petunia pew phantom pharaoh phase
phobia phoenix phony photo photon phrase pianist piano piccolo picker picket picking pickle pickup
picnic picture pie piece pier pig pigeon piggy piglet pigment pigpen pigsty pigtail pike pileup
pilgrim pill pillar pillow pimple pinball pincer pinhead pinhole pink pinkie pint pinto pinup
pioneer piper pipit piranha pirate piste pistol piston pita pitcher pitfall piton pitta pixel pixie
pizza placard placebo plague plaid plain plait planet plank planner planter plaque plaster plastic
plate plateau plating platoon platter player playoff playpen plaza plea pleb plight plinth plotter
plough plover ploy plugin plum plumber plume plunger plural plus plush poacher pocket pod podcast
podium poem poet pointer poker pole polecat policy polio polka pollen polygon polymer polyp pompom
pond pong pontoon pony pooch poodle popcorn pope poplar popper poppy porch pore port portal portent
porter portion poser posse possum postage postbox poster posting posture posy pothole potion
potluck potpie potter pottery potty pouch powder pox prairie praline pram prawn prayer preamble
precept preface prefect prefix prelude premier premise premium preppy prequel preteen pretext
pretzel preview prey prickle pride priest prig primary primate prince printer prior priory prism
prison private privy prize pro problem process prodigy product profile program project prom prong
pronoun proof prophet protein protest proverb proviso prow prowler proxy prude psalm psychic pub
public puck pudding puddle puffin pug pulley pulpit puma pumice pumpkin pun pundit punk punnet
punter pup pupil puppet puppy puree puritan purple purpose purse pursuer pursuit puss putt putty
puzzler pyjama pylon pyramid pyre python quad quail quality qualm quark quarrel quarry quart
quarter quartet quay queen quest quibble quiche quid quill quilt quince quintet quip quirk quitter
quota rabbi rabbit rabble raccoon racer racist racket radar radial radical radio radish raffle raft
rafter rag raider rail railing railway rainbow raindrop raisin rambler ramp rampage rampart rancher
ranger ranking ransom rapid rapier rapper raptor rapture rarity rascal rash rasher rat ratchet
rater rating ratio ration raven raver ravine raving ravioli ray razor reactor reader reading
realist reality realm ream reaper rebate rebel rebirth rebound rebuke receipt recess recipe recital
recluse recruit rector rectory red redhead redwood reed reef ref referee reflex refrain refuge
refugee refusal regatta regent regime regimen region regular rehab rein relapse relic relief
rematch remedy remnant remote removal remover renewal rental renter rep repast replica reprint
reptile requiem resale rescuer residue resin respite retina retinue retiree retrial reunion reveler
revenue reverie revival revolt revue rhea rhino rhombus rhubarb rhythm rib ribbon rice riddle rider
ridge riffle rifle rift right rigor rill rim rind ringer ringlet rink rioter riser rising risotto
rite ritual rival rivalry river rivulet roach road roadie roadway roan robber robbery robe robin
robot rocker rockery rocket rod rodent rodeo roe rogue role roller romance roof roofer rooftop rook
rookery rookie room roomful rooster rope rosary rose rosebud rosette roster rostrum rota rotor
rouble roundup route router routine rover rowan rowboat rower royal royalty rubber ruble ruby ruck
ruckus rudder ruff ruffian ruffle rug ruler ruling rum rumba rumor rumour rump runaway rundown rune
rung runner runt runway rupee rupture ruse rusk rustler rut rye saber sable sabre sac sachet saddle
safari safe safety saffron saga sage sailor saint sake salad salami salary sale salmon salon saloon
salsa salve samba samosa sampler sanctum sandal sandbag sandbar sandbox sander sandpit sapling
sardine sari sash satchel satin satire satsuma satyr sauce saucer sauna sausage savage savanna
saver saving savior saviour sawmill sax saying scab scallop scalp scalpel scammer scamp scandal
scanner scarab scarf scene scepter sceptic schemer scholar school science scion scissor scone
scooter scope scorer scourge scraper screech scribe script scruff scrum scruple scuba scuffle
scythe sea seabed seabird seagull seam seaport season seaweed sec second secret sect section sector
sedan sedge seedling seeker seer seesaw segment seizure selfie seller sellout semi seminar senate
senator sender senior sensor sentry sepal sequel sequin sequoia serf serial serif sermon serpent
serum servant server service serving sesame session setback settee setter setting settler setup
seven seventh seventy sewer sex sextant shack shackle shad shaft shah shaker shale shallot shallow
sham shaman shampoo shank shanty shard shark sharp shaver shaving shawl sheath sheen sheet shell
sherbet sheriff sherry shilling shim shin shingle shire shirt shoal shocker shooter shopper shore
short shot shotgun showing showoff shrew shrimp shrine shroud shrub shudder shutter shuttle sibling
sickle side sidebar sidecar siding siege siesta sieve sigma silence silk sill silo silver simile
sine sinew singer single singlet sinker sinner sinus siphon sir sire siren sirloin sister sitar
sitcom site sitter sitting six sixteen sixth sixty skater skein skeptic skewer skier skiff skill
skillet skipper skirt skit skittle skua skull skunk sky skylark skyline slab slacker slalom slander
slat slate slave slaw slayer sled sledge sleeper sleeve sleigh sleuth slicer slicker slider slime
slipper sliver slob sloe slogan sloop sloth slug slugger sluice slum slumber smiley smith smithy
smock smoker smoothie snack snafu snail snake sneaker sniffle sniper snippet snit snob snorkel
snout soapbox social society sock socket sod soda sofa softie softy soldier sole solid solo soloist
solvent son sonar sonata song sonnet soprano sorbet sore sorrel sorrow sorter souffle soul soup
source sower soybean spa spade spam spaniel spanner sparrow spasm spate spatula speaker spear
special species speck speckle specter speech speller spender sperm sphere sphinx spider spiel
spigot spindle spine spinner spire spirit spleen splint spoiler spoke sponsor spook spool spore
sport spotter spouse sprayer spree sprig sprite spruce spud squad squall squid squire squirrel
stable stadium stag stair stake stalker stamen stance stanza staple stapler starch starter startup
station statue stature status statute stave steak steamer steed steel steeple stein stench stencil
stepdad stepmom steppe stepson stereo steroid steward sticker sticky stigma stile stilt stinger
stinker stint stipend stirrup stoat stoic stone stooge stool stopper storey stork story stove
strait straw street striker stripe strobe strudel stubble stud student studio stunner stupor sty
stylist stylus sub subject sublime subplot subset subsidy suburb subway sucker suction suede suffix
sugar suicide suite suitor sulfur sultan sultana sumac summary summer summit sumo sump sunbeam
sunburn sundae sundial sundown sundry sunrise sunroof sunset sunspot suntan super supper surety
surface surfer surgeon surgery surname surplus suspect suture swallow swamp swan swatch swath
sweater sweeper sweet sweetie swift swig swimmer swindle sword swot symbol symptom synod synonym
syntax syringe syrup system tab tabby table tablet tabloid taboo taco tactic tad tadpole taffy
taiga tail takeoff takeout taker tale talent talker talon tamer tandem tang tangent tango tank
tankard tanker tanner tannery tansy tantrum taper tapioca tapir tare tariff tarmac tarn taro tarot
tarp tart tartan tartar task tassel taster tasting tater tattoo tavern tea teabag teacake teacher
teacup teak teal teapot tearoom teaser teat teddy tee teen teller telly temp temper tempest temple
tempo ten tenancy tenant tender tendon tendril tenet tenner tenon tenor tension tent tenth tenure
tepee tequila term termite tern terrace terrain terrier terror tester textile texture theater
theatre theft theist theme theorem theory therapy thermal thermos theta thicket thigh thimble thing
thinker thinner third thirst thirty thistle thong thorax thorn thought threat three thrift throat
throe throne throng thrower thrush thug thyroid tiara tibia tic ticker ticket tidbit tide tier tiff
tiger tigress tilde tiller timber timbre timeout timer timezone timing tin tine tipper tirade
tissue tit titan tithe title tizzy toad toady toaster tobacco toddler toddy toe toenail toff toffee
toga toilet token toll tom tomb tomboy tomcat tome ton tone toner tongue tonic tonne tonsil tool
toolbar toolbox toolkit topaz topic topper topping tor torch torment torque torrent torso tort
torte torture tot totem toucan toupee tourist towel tower town towpath toxin tracer tracker tract
tractor trader tragedy trailer trainee trainer trait traitor tram tramway trance transit trapeze
trapper trauma trawler tray treadle treason treasure treaty treble tree treetop trellis tremor
trench trend tress trestle triad trial tribe tribute trident trifle trigger trike trilogy trimmer
trinity trinket trio triple triplet tripod triumph troll trolley troop trooper trope trophy tropic
trough troupe trouser trout trove trowel truant truce truck trucker truffle truism trumpet trunk
truss trustee truth tryst tsar tsunami tub tuba tube tuber tuft tugboat tuition tulip tumbler tummy
tumor tumour tumult tun tuna tundra tuner tunic turban turbine turbo tureen turf turkey turmoil
turning turnip turnout turret turtle tusk tussle tutorial tutu tux tuxedo tweed twelfth twelve
twenty twerp twig twin twinge twister twit two twosome tycoon tyke typhoon typist typo tyranny
tyrant tyre udder ukulele ulcer umbel umbra umpire uncle undoing unicorn uniform union unit unity
unknown untruth upbeat upgrade upland upper upright uproar upshot upside upstart upsurge upswing
uptake upturn urchin urn usage user utensil utility utopia uvula vacancy vaccine vacuum vagary
vagina vagrant vale valet valise valley valve vamp vampire van vandal vane vanilla vanity vantage
vapor vapour variance variant variety varnish vase vat vector vegan veggie vehicle veil vein veld
velvet vendor veneer venom venue veranda verb verbal verdict verse version vessel vest vestige vet
veteran viaduct vial vibe vicar vice victim victor victory video viewer viewing vigil villa village
villain vine vinegar vintage vinyl viol viola violet violin viper virtue virus visa vise vision
visitor visor vista visual vitamin vixen vocal vodka vogue vole volley volt voltage volume vortex
voter voucher vowel voyage voyager vulture wad wader wadi wafer waffle wagon wagtail waif waist
waiter waiver walker walkout walkway wall wallaby wallet walnut walrus wand war warbler ward warden
warder ware warhead warlock warlord warmer warning warpath warrant warren warrior warship wart
warthog washer washout wasp watcher watt waxwork way wayside weal weapon weasel weaver web webcam
webpage website wedding week weekday weekend weekly weevil weft weight weir weirdo welder well
welly welt western wetland whale whaler wharf wheat wheelie whelk whelp whiff whim whimsy whippet
whisker whiskey whisky whit white whole whopper whorl wick wicket widget widow widower width wiener
wig wigwam wiki wild wildcat wile willow wimp winch window wine winery wing winner winning winter
wiper wisdom wisp wit witch wizard woe wok womb wombat wonk wood wooer woof wool woolen woollen
word wording workday worker working workout worktop world worm worrier wraith wrapper wreath
wrecker wren wretch wrinkle wrist writ writer writing wrong wuss yacht yak yam yard yarn yawl yea
year yeast yellow yen yes yeti yew yob yoghurt yogi yogurt yokel yolk youth yucca yurt zealot zebra
zed zenith zephyr zero zest zeta zigzag zillion zipper zit zither zodiac zombie zone zoo
