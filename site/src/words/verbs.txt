abate abide abort absent absorb abuse accent accept access accuse ace ache achieve act action adapt
add adjust admire adopt adore adorn advance advise affect afford age agree aid ail aim air alarm
alert align allow alloy ally alter amass amaze amble amend amount amp amuse anchor anger angle
annoy answer ape appeal appear apply arc arch argue arm armor arrange array arrest arrive ascend
ask assert assess assign assist assume assure atone attach attack attain attempt attend attract
audit author avail avert avoid await award awe axe babble baby back badge badger baffle bag bail
bait bake balance bald bale balk ball ban band bang banish bank banner bar barb bare barge bark
barrel barter base bash bask baste bat batch bathe batter battle bawl bay beach bead beam bean
beard beaver beckon bed beef beep beetle beg behave belch believe bell bellow belly belong belt
bench berth best betray better bias bide bike bill bin bird birth blab black blame blank blare
blast blaze bleach bleat blend bless blind blink blip bloat block blog blood bloom blot bluff blunt
blur blurt blush board boast boat bob bog boil bolt bomb bond bone boo book boom boost boot bop
border bore borrow boss botch bother bottle bottom bounce bound bow bowl box brace brag braid brain
brake branch brand brave brawl bray breach bread breathe breeze brew brick bridge brief brim brine
broil bronze brood brown browse bruise brush bubble buck bucket buckle bud buddy budge budget buff
bug bugle bulge bulk bull bullet bully bum bump bunch bundle bung bunk buoy burn burp burr burrow
bury bush bust bustle busy butt butter button buzz cable cache cage cake call calm camp can cancel
candy cane cannon canoe canter cap caper capture card care career carol carp carpet carry cart
carve case cash cater cause cave cease cede cement center centre chafe chain chair chalk champ
chance change chant chap char charge charm chart chase chat chatter cheat check cheep cheer cheese
chew chide chill chime chin chip chirp choke chomp chop chorus chuck chug chum chunk churn circle
cite claim clam clamp clang clank clap clash clasp class claw clean clear clench clerk click climb
clink clip cloak clog clone close closet clot cloud clown club cluck clue clump cluster clutch
coach coal coast coat coax code coerce coil coin collar collect color comb combine comfort command
compare compete con cone connect consist contain convert coo cook cool coop cop cope copy cord core
cork corner correct costume cotton couch cough count couple course court cover covet cow crab crack
cradle craft cram cramp crane crank crash crate crater crave crawl crayon craze creak cream crease
create credit crest crew crib crisp croak crook croon crop cross crouch crow crowd crown cruise
crumble crunch crush crust cry cube cuddle cue cuff cull cup curb cure curl curry curse curve cycle
dab dabble dam damage damp dampen dance dangle dare darken darn dart dash date daub daunt dawn daze
dazzle debate debit debut decay decide deck declare decode decoy deduce deed deem deepen defeat
defend define defy delay delete delight deliver deluge delve demand demo dent deny depart depend
derive desert deserve design desire destroy detail detain detect detest detour develop devise
devote devour dial dice die diet differ digest dilute dim din dine ding dip direct dirty discuss
dish display ditch ditto divert divide divine dizzy dock doctor dodge dog dole doll dome don donate
doom dose dot dote double doubt douse down doze draft drag drain drape dread dream dredge dress
drift drill drip drone drool droop drop drown drug drum dry dub duck duct duel dull dumb dummy dump
dunk dupe dust dwarf dye earn earth ease ebb eddy edge edit effect egg eject eke elate elbow elect
elope elude email emerge employ empty enable enact encode encore end endure engage enjoy enlist
enrich ensue ensure entail enter entice envy equal erase erect erode err erupt escape escort espy
essay etch evade even evict evoke evolve exact exalt examine exceed except excite excuse exert
exhale exile exist exit expand expect expire explain explore export expose extend eye fable face
facet factor fade fail faint fake fan fancy fare farm fast fasten fat fate father fatten fault
favor fawn fax faze fear feast feign fell fence fend ferret ferry fetch feud fib fiddle field
figure file fill film filter fin fine finger finish fire firm fish fist fit fix fizz flag flail
flake flame flank flap flare flash flatten flaw fleck fleet flesh flex flick flinch flip flirt flit
float flock flog flood floor flop floss flour flow flower fluff flush flute flutter foal foam fob
focus fog foil fold follow fool forage force ford forest forge fork form forward foster foul found
fox frame frank fray freak free fret friend frill fringe front frost froth frown fruit fry fudge
fuel fumble fume fund furl fuse fuss gab gag gain gall gallop gamble game gang gape garage garb
garden gash gasp gate gather gauge gawk gaze gear gel gender gentle ghost gift gig giggle gild
glance glare glass glaze gleam glean glide glint glisten glitter gloat glory gloss glove glow glue
glut gnaw goad gobble golf gong gore gorge gouge govern gown grab grace grade graft grain grant
graph grasp grass grate gravel gray graze green greet grey grieve grill grime grin grip gripe grit
groan groom gross ground group growl grub grunt guard guess guest guide gull gulp gum gush gust gut
gutter hack hail halt halve ham hammer hamper hand handle happen harbor harden harm harp hash
hasten hat hatch hate haul haunt hawk hay haze head heal heap heat heave hedge heed heel heft helm
help hem herd hex hike hinder hinge hint hire hiss hitch hive hoard hoax hobble hoe hog hoist hole
hollow home hone honey honk honor hood hoof hook hoop hoot hop hope horn horse hose host hound
house hover howl huddle huff hug hulk hull hum humble humor hump hunger hunt hurdle hurl hurry hush
husk hustle hype ice idle ignite ignore image imagine impact imply import impose improve inch
include indent index induce infect inform inhale injure ink insert insist inspect inspire insult
intend intern invade invent invest invite irk iron issue itch jab jack jade jail jam jar jaw jazz
jeer jelly jerk jest jet jewel jig jilt jingle jinx jive jog join joint joke jolly jolt jostle jot
joust judge juggle juice jumble jump jut kayak keel kennel key kick kid kill kindle kink kiss kit
kite knead knee knight knit knock knot label labor lace lack ladder ladle lag lamb lame lament
lance land lap lapse lard lark lash lasso last latch lathe laud laugh launch lavish layer laze
leach league leak lean leap learn lease leash leech leer leg lessen letter level lever levy lick
lid lie lift like lilt lime limit limp line linger link lip lisp list listen litter live load loan
loathe lob lobby locate lock lodge loft log loiter loll long look loom loop loose loosen loot lop
lope lord lounge love lower luck lug lull lumber lump lunch lunge lurch lure lurk lust machine mail
maim major malt manage mantle map mar marble march mark market maroon marry marvel mash mask mass
master mat match mate matter mature maul measure meddle meld mellow melt menace mend mention mentor
meow merge merit mesh mess mete meter mew migrate milk mill mime mince mind mine mingle minor mint
mire mirror miss mist mix moan mob mock model modify mold molt monkey moo moon moor moot mop mope
mortar mother motion motor mound mount mourn mouth move mow muck muddy mug mulch mull mumble munch
murmur muscle muse mush muster mutate mute mutter nab nag nail name nap narrow near neck need
needle negate nerve nest nestle net nettle nibble nick nip nod noodle nose notch note notice notify
nourish nudge numb number nurse nuzzle obey object oblige observe obtain occupy offend offer ogle
oil okay ooh ooze open oppose opt option orbit order orient oust out owe own pace pack pad paddle
page pain paint pair pale palm pamper pan panel pant paper parade parcel pardon pare parent park
parrot parse part party pass paste pasture pat patch pause pave paw pawn peak peal pebble peck
pedal peddle peek peel peep peer peg pelt pen pencil people pep pepper perch perfect perform perish
perk pester pet phase phone photo phrase pick pickle picture piece pierce pig pile pillow pilot pin
pinch pine ping pink pip pipe pirate pit pitch pity pivot place plan plane plank plant plate play
plead please pleat pledge plod plop plot plow pluck plug plume plump plunge ply poach pocket pod
point poise poison poke pole police polish poll ponder pony pool pop pore port pose post pot potter
pounce pound pour pout powder power praise prance prank pray preach preen prepare present press
pretend prevent prey price prick pride prime print prize probe prod produce profit promise prompt
proof prop protect prove provide prowl prune pry puddle puff pull pulp pulse pump pun punch punish
punt purge purr purse pursue push puzzle quack quail quake quarry quell quench query quest queue
quiet quilt quip quiver quote rabbit race rack radio raft rag rage raid rail rain raise rake rally
ram ramble ramp ranch range rank rant rap rasp rat rate rattle rave raze reach react ready ream
reap rear reason recall recede receive recess recite reckon record recover redeem reduce reef reek
reel refill refine reflect reform refund refuse regain regard reheat reign rein reject relate relax
relay release relent relish reload rely remain remark remedy remind remove rename render renew rent
reopen repair repeal repeat repent replace replay reply report request rescue resent reserve reside
resign resist resort respect respond rest restart restore result resume retail retain retire retort
retreat retry return reuse rev reveal revere reverse revert review revise revive reward rhyme rib
riddle ridge rifle rig rile rim rinse riot rip ripen ripple risk rival roam roar roast rob robe
rock rocket roll romp roof rook room roost root rope rot rotate rouge rough round rouse rout rove
row rub rue ruin rule rumble rumor rush rust rustle rut sack saddle sag sail salt salute sample
sand sap sate sauce savage save savor saw scab scald scale scalp scam scan scar scare scarf scatter
scent scheme school scoff scold scoop scoot scope scorch score scorn scour scout scowl scrap scrape
scratch scream screen screw scroll scrub scuff scuttle seal seam sear search season seat second
secure seed seem seep seethe seize select sense serve settle sever sew sex shack shade shadow shaft
sham shame shape share shatter shave shear sheer sheet shell shelter shield shift shimmer shin
shine ship shirk shiver shock shoo shop shore short shout shove shovel show shower shred shriek
shrill shrug shuffle shun shy side sieve sift sigh sight sign signal silence silt silver simmer sin
single sip sire site size sizzle skate sketch skew ski skid skim skin skip skirt skunk slack slam
slant slap slash slate sled sleet sleeve slice slick slight slim slime slip slither slog slop slope
slosh slot slow slug slum slump slur slurp slush smack smart smash smear smell smelt smile smirk
smoke smooth smudge snack snag snake snap snare snarl snatch sneak sneer sneeze sniff snip snipe
snoop snooze snore snort snow snub soak soap soar sob sober sock soften soil sole solo solve soothe
sop sorrow sort sound soup sour source sow space spade spam span spar spare spark sparkle spat
spawn spear speck spell spew spice spike spill spiral spirit spite splash splice spoil sponge spool
spoon sport spot spout sprain sprawl spray sprint sprout spruce spur spurn spurt spy square squash
squat squeak squeal squeeze squint squirm stab stable stack staff stage stain stake stale stalk
stall stamp star stare start starve stash state stay steady steam steep steer stem step stew stiff
stifle still stir stitch stock stoke stomp stone stoop stop store storm stow strain strand strap
stray streak stream stress stretch strip stripe stroke stroll strum strut stub stud study stuff
stumble stump stun stunt style sub succeed suck sue suffer sugar suggest suit sulk sum summer
summon sun sup supply support suppose surf surface surge survey survive swab swamp swan swap swarm
swat sway swell swerve swipe swirl swish switch swoon swoop tab table tack tackle tag tail tailor
taint talk tally tame tamp tamper tan tangle tango tank tap tape taper tar target task taste taunt
tax taxi team tease tee teem teethe temper tempt tend tender tense tent term terrace test tether
text thank thaw theme thin thirst thrash thread thrill thrive throb thud thumb thump thunder tick
ticket tickle tide tidy tie tile till tilt timber time tin tinge tingle tinker tint tip tiptoe tire
title toast toddle toil toll tone tongue tool toot top topple torch toss tot total tote totter
touch tough tour tout tow towel tower toy trace track trade trail train tram tramp trample trap
trash travel trawl treat tree trek tremble trend trial trick trickle trill trim trip triple troll
troop trot trouble trowel truck trudge trust try tube tuck tuft tug tumble tune tunnel turf turn
tutor twang tweak tweet twig twin twine twinkle twirl twist twitch type unfold unify unite unload
unlock unpack unroll untie unveil update uproot urge use usher utter valet value vanish vary vault
veer veil vein vent venture verge verify verse vest vet vex video vie view visit voice void vote
vouch vow voyage wad waddle wade waffle waft wag wage wager wail wait waive waken walk wall wallow
waltz wander wane want war ward warm warn warp wash waste watch water wave waver wax weaken wean
weary weasel weather web wed wedge wee weed weigh weight welcome weld well wet whack wheel whet
whiff whine whip whir whirl whisk whisper whistle whiten widen widow wield wig wiggle will wilt
wince wine wing wink winter wipe wire wise wish wither wobble wonder woo wood woof word work worm
worry worsen wound wow wrap wreathe wreck wrench wrestle wriggle wrong yacht yak yank yap yawn
yearn yell yellow yelp yield yip yodel yoke zap zero zing zip zipper zone zoom
