abase abash abate abide abort absent absorb abuse accent accept access accuse ace ache achieve act
action adapt add addle adjust admire adopt adore adorn advance advise affect affix afford age agree
aid ail aim air alarm alert align allay allow alloy ally alter amass amaze amble amend amount amp
amuse anchor anger angle annex annoy answer ape appeal appear apply arc arch argue arm armor
arrange array arrest arrive ascend ask assay assert assess assign assist assume assure atone attach
attack attain attempt attend attract audit augur author avail avert avoid avow await award awe axe
baa babble baby back badge badger baffle bag bail bait bake balance bald bale balk ball ban band
bandy bang banish bank banner bar barb bare barf barge bark barrel barter base bash bask baste bat
batch bate bathe batter battle bawl bay beach bead beam bean beard beaver beckon bed beef beep
beetle beg behave belay belch belie believe bell bellow belly belong belt bench berth best betray
better bevel bias bide bike bilk bill bin binge bird birth blab black blame blank blare blast blaze
bleach bleat bleep blend bless blind blink blip blitz bloat block blog blood bloom blot blue bluff
blunt blur blurt blush board boast boat bob bode bog boil bolt bomb bond bone bonk boo book boom
boost boot booze bop border bore borrow boss botch bother bottle bottom bounce bound bow bowl box
brace brag braid brain brake branch brand brave brawl bray breach bread breathe breeze brew bribe
brick bridge brief brim brine broil bronze brood brown browse bruise brush bubble buck bucket
buckle bud buddy budge budget buff bug bugle bulge bulk bull bullet bully bum bump bunch bundle
bung bunk bunt buoy burn burp burr burrow bury bush busk bust bustle busy butt butter button buzz
cable cache cadge cage cake call calm calve camp can cancel candy cane cannon canoe canter cap
caper capture card care career carol carp carpet carry cart carve case cash cater caulk cause cave
caw cease cede cement center centre chafe chaff chain chair chalk champ chance change chant chap
char charge charm chart chase chat chatter cheat check cheep cheer cheese chew chide chill chime
chin chip chirp choke chomp chop chorus chuck chug chum chunk churn cinch circle cite clack claim
clam clamp clang clank clap clash clasp class claw clean clear clench clerk click climb clink clip
cloak clog clomp clone clop close closet clot cloud clout clown cloy club cluck clue clump clunk
cluster clutch coach coal coast coat coax code coerce coil coin coke collar collect color comb
combine comfort command compare compete con cone conk connect consist contain convert coo cook cool
coop cop cope copy cord core cork corner correct costume cotton couch cough count couple course
court cover covet cow cower crab crack cradle craft cram cramp crane crank crash crate crater crave
crawl crayon craze creak cream crease create credit crest crew crib crimp crisp croak crook croon
crop cross crouch crow crowd crown cruise crumble crunch crush crust cry cube cuddle cue cuff cull
cup curb cure curl curry curse curve cycle dab dabble dally dam damage damn damp dampen dance
dangle dare darken darn dart dash date daub daunt dawn daze dazzle debate debit debut decay decide
deck declare decode decoy decry deduce deed deem deepen defeat defend define defy deign delay
delete delight deliver deluge delve demand demo dent deny depart depend derive desert deserve
design desire destroy detail detain detect detest detour develop devise devote devour dial dice die
diet differ digest dilute dim din dine ding dip direct dirty discuss dish display ditch ditto
divert divide divine dizzy dock doctor dodge doff dog dole doll dome don donate doom dope dose dot
dote double doubt douse down dowse doze draft drag drain drape drawl dread dream dredge dress drift
drill drip drone drool droop drop drown drub drug drum dry dub duck duct duel dull dumb dummy dump
dun dunk dupe dust dwarf dye earn earth ease ebb eddy edge edify edit effect egg eject eke elate
elbow elect elide elope elude email emend emerge emote employ empty enable enact encode encore end
endure engage enjoy enlist enrich ensue ensure entail enter entice envy equal erase erect erode err
erupt escape escort espy essay etch evade even evict evoke evolve exact exalt examine exceed except
excite excuse exert exhale exile exist exit expand expect expire explain explore export expose
extend exude exult eye fable face facet factor fade faff fail faint fake fan fancy fare farm fart
fast fasten fat fate father fatten fault favor fawn fax faze fear feast feign feint fell fence fend
ferret ferry fetch fete feud fib fiddle field figure filch file fill film filter fin fine finger
finish fire firm fish fist fit fix fizz flag flail flake flame flank flap flare flash flatten flaw
flay fleck fleet flesh flex flick flinch flip flirt flit float flock flog flood floor flop floss
flour flout flow flower flub fluff flunk flush flute flutter foal foam fob focus fog foil foist
fold follow fool forage foray force ford forest forge fork form forward foster foul found fox frame
frank fray freak free fret friend frill fringe frisk frizz front frost froth frown fruit fry fudge
fuel fumble fume fund furl fuse fuss gab gag gain gall gallop gamble game gang gape garage garb
garden gash gasp gate gather gauge gawk gaze gear gel gender gentle ghost gibe gift gig giggle gild
gird glance glare glass glaze gleam glean glide glint glisten glitter gloat glory gloss glove glow
glue glut gnash gnaw goad gobble golf gong goof gore gorge gouge govern gown grab grace grade graft
grain grant graph grasp grass grate gravel gray graze green greet grey grieve grill grime grin grip
gripe grit groan groom grope gross ground group grout growl grub grunt guard guess guest guide gull
gulp gum gun gush gust gut gutter hack hail halt halve ham hammer hamper hand handle happen harbor
harden hark harm harp harry hash hasten hat hatch hate haul haunt hawk hay haze head heal heap heat
heave hedge heed heel heft helm help hem herd hex hike hinder hinge hint hire hiss hitch hive hoard
hoax hobble hock hoe hog hoist hole hollow home hone honey honk honor hood hoof hook hoop hoot hop
hope horn horse hose host hound house hover howl huddle huff hug hulk hull hum humble humor hump
hunch hunger hunt hurdle hurl hurry hush husk hustle hype ice idle ignite ignore image imagine
imbue impact imply import impose improve inch include indent index induce infect inform inhale
injure ink insert insist inspect inspire insult intend intern inure invade invent invest invite irk
iron issue itch jab jack jade jag jail jam jar jaw jazz jeer jell jelly jerk jest jet jewel jibe
jig jilt jingle jinx jive jog join joint joke jolly jolt jostle jot joust judge juggle juice jumble
jump junk jut kayak keel kennel key kick kid kill kindle kink kip kiss kit kite knead knee knell
knight knit knock knot label labor lace lack ladder ladle lag lamb lame lament lance land lap lapse
lard lark lash lasso last latch lathe laud laugh launch lavish layer laze leach league leak lean
leap learn lease leash leech leer leg lessen letter level lever levy lick lid lie lift like liken
lilt lime limit limp line linger link lip lisp list listen litter live liven load loan loathe lob
lobby locate lock lodge loft log loiter loll long look loom loop loose loosen loot lop lope lord
lounge love low lower luck lug lull lumber lump lunch lunge lurch lure lurk lust machine mail maim
major malt manage mantle map mar marble march mark market maroon marry marvel mash mask mass master
mat match mate matter mature maul max measure meddle meld mellow melt menace mend mention mentor
meow merge merit mesh mess mete meter mew miff migrate milk mill mime mince mind mine mingle minor
mint mire mirror miss mist mix moan mob mock model modify mold molt monkey moo mooch moon moor moot
mop mope morph mortar mosey mosh mother motion motor mound mount mourn mouth move mow muck muddy
muff mug mulch mull mumble munch murmur muscle muse mush muster mutate mute mutter nab nag nail
name nap narrow near neck need needle negate neigh nerve nest nestle net nettle nibble nick nip nix
nod noodle nose notch note notice notify nourish nudge nuke numb number nurse nuzzle obey object
oblige observe obtain occupy offend offer ogle oil oink okay ooh ooze open opine oppose opt option
orate orbit order orient oust out owe own pace pack pad paddle page pain paint pair pale pall palm
pamper pan panel pant paper parade parcel parch pardon pare parent park parrot parry parse part
party pass paste pasture pat patch pause pave paw pawn peak peal pebble peck pedal peddle pee peek
peel peep peer peeve peg pelt pen pencil people pep pepper perch perfect perform perish perk pester
pet phase phone photo phrase pick pickle picture piece pierce pig pike pile pillow pilot pin pinch
pine ping pink pip pipe pique pirate pit pitch pity pivot place plait plan plane plank plant plate
play plead please pleat pledge plod plop plot plow pluck plug plumb plume plump plunge plunk ply
poach pocket pod point poise poison poke pole police polish poll ponder pony poo pool poop pop pore
port pose posit post pot potter pounce pound pour pout powder power praise prance prank pray preach
preen prepare present press pretend prevent prey price prick pride prime primp print prize probe
prod produce profit promise prompt proof prop protect prove provide prowl prune pry psych puddle
puff puke pull pulp pulse pump pun punch punish punt puree purge purl purr purse pursue push putt
puzzle quack quaff quail quake quarry quash quell quench query quest queue quiet quilt quip quiver
quote rabbit race rack radio raft rag rage raid rail rain raise rake rally ram ramble ramp ranch
range rank rant rap rasp rat rate rattle rave ravel raze razz reach react ready ream reap rear
rearm reason recall recede receive recess recite reckon record recover redeem reduce reef reek reel
refill refine reflect reform refund refuse regain regard reheat reign rein reject relate relax
relay release relent relish reload rely remain remark remedy remind remix remove rename render
renew rent reopen repair repeal repeat repent replace replay reply report request rescue resent
reserve reside resign resist resort respect respond rest restart restore result resume retail
retain retch retire retort retreat retry return reuse rev reveal revel revere reverse revert review
revise revive reward rhyme rib riddle ridge riff rifle rig right rile rim rinse riot rip ripen
ripple risk rival rivet roam roar roast rob robe rock rocket roil roll romp roof rook room roost
root rope rot rotate rouge rough round rouse roust rout rove row rub rue ruin rule rumble rumor
rush rust rustle rut sack saddle sag sail sally salt salute salve sample sand sap sate sauce savage
save savor saw scab scald scale scalp scam scan scar scare scarf scatter scent scheme school scoff
scold scoop scoot scope scorch score scorn scour scout scowl scram scrap scrape scratch scream
screen screw scroll scrub scrum scud scuff scull scuttle seal seam sear search season seat second
secure seed seem seep seethe seize select sense serve settle sever sew sex shack shade shadow shaft
sham shame shape share shatter shave shear sheer sheet shell shelter shield shift shim shimmer shin
shine ship shirk shiver shock shoo shop shore short shout shove shovel show shower shred shriek
shrill shrug shuck shuffle shun shunt shush shy side sidle sieve sift sigh sight sign signal
silence silt silver simmer sin single sip sire site size sizzle skate sketch skew ski skid skim
skimp skin skip skirt skive skulk skunk slack slake slam slant slap slash slate slave sled sleet
sleeve slew slice slick slight slim slime slip slither slog slop slope slosh slot slow slug slum
slump slur slurp slush smack smart smash smear smell smelt smile smirk smoke smooth smudge snack
snag snake snap snare snarl snatch sneak sneer sneeze sniff snip snipe snog snoop snooze snore
snort snow snub snuff soak soap soar sob sober sock soften soil sole solo solve soothe sop sorrow
sort sound soup sour source souse sow space spade spam span spank spar spare spark sparkle spat
spawn spay spear speck spell spew spice spike spill spiral spirit spite splash splat splay splice
spoil sponge spoof spook spool spoon sport spot spout sprain sprawl spray sprint sprout spruce spur
spurn spurt spy square squash squat squeak squeal squeeze squint squirm stab stable stack staff
stage stain stake stale stalk stall stamp star stare start starve stash state stave stay steady
steam steel steep steer stem step stew stiff stifle still stint stir stitch stock stoke stomp stone
stoop stop store storm stow strain strand strap stray streak stream stress stretch strip stripe
stroke stroll strum strut stub stud study stuff stumble stump stun stunt style sub succeed suck sue
suffer sugar suggest suit sulk sully sum summer summon sun sup supply support suppose surf surface
surge survey survive suss swab swamp swan swank swap swarm swat sway swell swerve swig swill swipe
swirl swish switch swoon swoop sync tab table tack tackle tag tail tailor taint talk tally tame
tamp tamper tan tangle tango tank tap tape taper tar target tarry task taste tat taunt tax taxi
team tease tee teem teethe temp temper tempt tend tender tense tent term terrace test tether text
thank thaw theme thin thirst thrash thread thrill thrive throb thrum thud thumb thump thunder tick
ticket tickle tide tidy tie tile till tilt timber time tin tinge tingle tinker tint tip tiptoe tire
tithe title toady toast toddle toe toil toll tone tongue tool toot top topple torch toss tot total
tote totter touch tough tour tout tow towel tower toy trace track trade trail train tram tramp
trample trap trash travel trawl treat tree trek tremble trend trial trick trickle trill trim trip
triple troll troop trot trouble trowel truck trudge trump truss trust try tube tuck tuft tug tumble
tune tunnel turf turn tut tutor twang tweak tweet twig twin twine twinkle twirl twist twitch type
unfold unify unite unload unlock unpack unroll untie unveil update upend uproot urge use usher
usurp utter valet value vanish vape vary vault vaunt veer veil vein vend vent venture verge verify
verse vest vet vex video vie view visit voice void vomit vote vouch vow voyage wad waddle wade
waffle waft wag wage wager wail wait waive waken walk wall wallow waltz wander wane want war ward
warm warn warp wash waste watch water wave waver wax weaken wean weary weasel weather web wed wedge
wee weed weigh weight welcome weld well wend wet whack wheel whelp whet whiff whine whip whir whirl
whisk whisper whistle whiten whoop widen widow wield wig wiggle wile will wilt wince winch wine
wing wink winter wipe wire wise wish wither wobble wonder woo wood woof word work worm worry worsen
wound wow wrack wrap wreak wreathe wreck wrench wrest wrestle wriggle wrong yacht yak yank yap yaw
yawn yearn yell yellow yelp yen yield yip yodel yoke yowl zap zero zing zip zipper zone zoom
