abandon abase abash abate abduct abide abolish abort abound abridge abscond absent absolve absorb
abstain abuse accent accept access acclaim accord accost accrue accuse ace ache achieve acquire act
action adapt add addict addle adhere adjoin adjourn adjust admire adopt adore adorn advance advise
affect affirm affix afflict afford age agitate agonize agree aid ail aim air alarm alert alight
align allay allege allow alloy allude allure ally alter amass amaze amble ambush amend amount amp
amplify amuse analyse analyze anchor anger angle animate annex annoy anoint answer ape appeal
appear appease append applaud apply appoint approve arc arch archive argue arm armor arouse arrange
array arrest arrive ascend ascribe ask asphalt aspire assail assay assent assert assess assign
assist assuage assume assure astound atone attach attack attain attempt attend attest attire
attract attune audit augment augur author avail avenge average avert avoid avow await awaken award
awe axe baa babble baby back badge badger baffle bag bail bait bake balance bald bale balk ball
ballast ballot ban band bandage bandy bang banish bank banner banter baptize bar barb bare barf
barge bark barrage barrel barter base bash bask baste bat batch bate bathe batten batter battle
bawl bay beach bead beam bean beard beaver beckon bed beef beep beetle beg beggar beguile behave
belabor belay belch belie believe bell bellow belly belong belt bemoan bemuse bench berate bereave
berth beseech besiege best bestow betray better bevel bewail bewitch bias bicker bicycle bide bike
bilk bill billow bin binge bird birdie birth bisect blab black blacken blame blanch blank blare
blast blaze bleach bleat bleep blend bless blight blind blink blip blitz bloat block blog blood
bloody bloom bloop blot blotch blubber blue bluff blunt blur blurt blush bluster board boast boat
bob bobble bode bog boggle boil bolt bomb bombard bond bone bong bonk boo book boom boost boot
bootleg booze bop border bore borrow boss botch bother bottle bottom bounce bound bow bowl box
brace brag braid brain braise brake branch brand brave brawl bray brazen breach bread breast
breathe breeze brew bribe brick bridge bridle brief brim brine bristle broach broaden broil broker
bronze brood brook brown browse bruise brunch brush bubble buck bucket buckle bud buddy budge
budget buff buffer buffet bug bugle bulge bulk bull bullet bully bum bumble bump bunch bundle bung
bungle bunk bunker bunt buoy burble burden burgle burn burnish burp burr burrow bury bush busk bust
bustle busy butt butter button buzz bypass cable cache cackle caddy cadge cage cajole cake call
calm calve camp can cancel candy cane cannon canoe cant canter canvas canvass cap caper capsize
capture card care careen career caress carol carp carpet carry cart carve cascade case cash castle
cater caulk cause cave cavort caw cease cede cement censor censure center centre certify chafe
chaff chagrin chain chair chalk champ chance change chant chap char charge charm chart chase
chasten chat chatter cheapen cheat check cheep cheer cheese cherish chew chide chill chime chin
chip chirp chisel chock choke chomp chop chortle chorus chrome chuck chuckle chug chum chunk churn
cinch circle cite clack claim clam clamber clamor clamp clang clank clap clarify clash clasp class
clatter claw clean cleanse clear cleave clench clerk click climax climb clinch clink clip cloak
clobber clock clog clomp clone clop close closet clot cloud clout clown cloy club cluck clue clump
clunk cluster clutch clutter coach coal coast coat coax cobble cock cocoon coddle code coerce
coexist coil coin coke collar collate collect collide color colour comb combat combine comfort
command commend commune commute compare compete compile comply compose compute con conceal concede
concoct condemn condone conduct cone confess confide confine confirm conform confuse congeal
conjure conk connect conquer consign consist console consult consume contain contend contort
convene convert convey coo cook cool coop cop cope copy cord cordon core cork corn corner correct
corrode corrupt corset costume cotton couch cough count couple course court cover covet cow cower
crab crack crackle cradle craft cram cramp crane crank crash crate crater crave crawl crayon craze
creak cream crease create credit cremate crest crew crib crick crimp crimson cringe crinkle crisp
croak crochet crook croon crop cross crouch crow crowd crown crucify cruise crumb crumble crumple
crunch crusade crush crust cry cube cuddle cudgel cue cuff cull culture cup curate curb curdle cure
curl curry curse curtail curtsy curve cycle dab dabble dally dam damage damn damp dampen dance
dangle dapple dare darken darn dart dash date daub daunt dawdle dawn daze dazzle deaden deafen
debase debate debit debunk debut decant decay decease deceive decide deck declare decline decode
decoy decree decry deduce deduct deed deem deepen deface defame defeat defect defend defile define
deflate deflect deform defraud defrost defuse defy degrade deign delay delete delight delimit
deliver delude deluge delve demand demean demise demo demote denote dent deny depart depend depict
deplete deplore deploy deport depose depress deprive derail deride derive descend desert deserve
design desire desist despair despise destine destroy detach detail detain detect detest detour
detox detract devalue develop deviate devil devise devolve devote devour dial diaper dice dictate
die diet differ diffuse digest dignify digress dilate dilute dim dimple din dine ding dip direct
dirty disable disarm disband discard discern discuss disdain disease disgust dish dislike dismay
dismiss disobey disown display dispose dispute disrupt dissect dissent distill distort disturb
ditch dither ditto diverge divert divest divide divine divorce divulge dizzy dock doctor dodge doff
dog dole doll dollop dome don donate doodle doom dope dose dot dote double doubt douse down dowse
doze draft drag drain drape drawl dread dream dredge drench dress dribble drift drill drip drivel
drizzle drone drool droop drop drown drub drug drum dry dub duck duct duel dull dumb dummy dump dun
dunk dupe dust dwarf dwindle dye earmark earn earth ease ebb eclipse eddy edge edify edit educate
effect egg eject eke elapse elate elbow elect elevate elicit elide elope elude email emanate embalm
embark embody emboss embrace emcee emend emerge emote employ empower empty emulate enable enact
enamel encase enchant enclose encode encore encrypt end endear endorse endure enfold enforce engage
engrave engross engulf enhance enjoy enlarge enlist enliven enquire enrage enrich enroll enslave
ensnare ensue ensure entail enter enthuse entice entitle entreat entrust entwine envelop envy equal
equate erase erect erode err erupt escape eschew escort espy essay esteem etch evade even evict
evoke evolve exact exalt examine exceed except excite exclaim exclude excuse execute exempt exert
exhale exhort exile exist exit expand expect expend expire explain explode explore export expose
expound extend extort exude exult eye fable face facet factor fade faff fail faint fake falter
famish fan fancy fare farm fart fast fasten fat fate father fathom fatigue fatten fault favor
favour fawn fax faze fear feast feature feign feint fell fence fend ferment ferret ferry fester
festoon fetch fete fetter feud fib fiddle fidget field figure filch file fill fillet film filter
fin finance fine finesse finger finish fire firm fish fissure fist fit fix fixate fizz fizzle flag
flail flake flame flank flap flare flash flatten flatter flaunt flavor flaw flay fleck fleece fleet
flesh flex flick flinch flip flirt flit float flock flog flood floor flop floss flounce flour flout
flow flower flub fluff flunk flurry flush fluster flute flutter foal foam fob focus fog foil foist
fold follow fondle fool forage foray force ford forest forge fork form fortify forward foster foul
found fox frame frank fray frazzle freak freckle free frenzy freshen fret friend fright frill
fringe frisk frizz front frost froth frown fruit fry fudge fuel fulfill fumble fume fund funnel fur
furl furnish furrow further fuse fuss gab gabble gag gain gall gallop gamble gambol game gang gape
garage garb garble garden gargle garner gash gasp gate gather gauge gawk gaze gear gel geld gender
gentle gesture ghost gibe gift gig giggle gild gird girdle gladden glance glare glass glaze gleam
glean glide glimpse glint glisten glitch glitter gloat glorify glory gloss glove glow glower glue
glut gnarl gnash gnaw goad gobble goggle golf gong goof gore gorge gossip gouge govern gown grab
grace grade graft grain grant graph grapple grasp grass grate gratify gravel gray graze grease
green greet grey grieve grill grimace grime grin grip gripe grit groan groom groove grope gross
grouch ground group grouse grout grovel growl grub grudge grumble grunt guard guess guest guffaw
guide gull gulp gum gun gurgle gush gust gut gutter guzzle gyrate hack haggle hail halt halve ham
hammer hamper hand handle hanker happen harass harbor harden hark harm harp hash hassle hasten hat
hatch hate haul haunt hawk hay hazard haze head heal heap hearten heat heave heckle hedge heed heel
heft heist helm help hem herald herd hex hiccup hijack hike hinder hinge hint hire hiss hitch hive
hoard hoax hobble hock hoe hog hoist hole holler hollow home hone honey honk honor honour hood hoof
hook hoop hoot hoover hop hope horn horrify horse hose host hound house hover howl huddle huff hug
hula hulk hull hum humble humor humour hump hunch hunger hunker hunt hurdle hurl hurry hurtle hush
husk hustle hydrate hype ice idle idolize ignite ignore image imagine imbibe imbue imitate immerse
impact impair impale impart impeach impede impinge implode implore imply import impose impound
improve impulse incense inch incite incline include indent index indict induce induct indulge
infect infest inflame inflate inflict inform infuse ingest inhabit inhale inherit inhibit inject
injure ink inquire insert insist inspect inspire install instill insult insure intend intern intone
intrude inure invade invent invert invest invite invoice invoke involve irk iron isolate issue itch
itemize iterate jab jabber jack jade jag jail jam jangle jape jar jaunt jaw jazz jeer jell jelly
jerk jest jet jewel jibe jig jiggle jilt jingle jinx jive jockey jog join joint joke jolly jolt
jostle jot joust judge juggle juice jumble jump junk justify jut kayak keel kennel key kick kid
kill kindle kink kip kiss kit kite knead knee knell knight knit knock knot knuckle label labor
labour lace lack ladder ladle lag lamb lame lament lance land lap lapse lard lark lash lasso last
latch lathe lather lattice laud laugh launch launder lavish layer laze leach league leak lean leap
learn lease leash leaven lecture leech leer leg lessen letter level lever levy license lick lid lie
lift lighten like liken lilt limber lime limit limp line linger link lip liquefy lisp list listen
litter live liven load loan loathe lob lobby locate lock lodge loft log loiter loll long look loom
loop loose loosen loot lop lope lord lounge love low lower luck lug lull lumber lump lunch lunge
lurch lure lurk lust lynch machine madden magnify mail maim major malign malt manage mandate mangle
mantle manure map mar marble march mark market maroon marry martyr marvel mash mask mass massage
master mat match mate matter mature maul meander measure meddle mediate meld mellow melt menace
mend mention mentor meow merge merit mesh mess message mete meter mew mewl miff migrate mildew milk
mill mime mince mind mine mingle minor mint mire mirror misfire mislead miss mist mistype misuse
miter mix moan mob mock model modify moisten mold mollify molt monkey moo mooch moon moor moot mop
mope morph mortar mortify mosey mosh mother motion motor mould mound mount mourn mouth move mow
muck muddle muddy muff muffle mug mulch mull mumble munch murder murmur muscle muse mush muss
muster mutate mute mutiny mutter muzzle mystify nab nag nail name nap narrate narrow natter near
neaten neck need needle negate neglect neigh nerve nest nestle net nettle neuter nibble nick niggle
nip nix nod noodle nose nosh notch note notice notify nourish nudge nuke nullify numb number nurse
nurture nuzzle obey object oblige obscure observe obsess obtain occupy offend offer ogle oil oink
okay ooh ooze open operate opine oppose oppress opt option orate orbit ordain order orient orphan
oust out outlast outlaw outline outlive outrage outrank overact overuse owe own oxidize pace pacify
pack package pad paddle page pain paint pair pale pall palm pamper pan pancake pander panel pant
paper parade parcel parch pardon pare parent park parody parole parrot parry parse part party pass
passage paste pasture pat patch patent patter pause pave paw pawn peak peal pebble peck pedal
peddle pee peek peel peep peer peeve peg pelt pen pencil people pep pepper perch perfect perform
perfume perish perk perm perplex persist pertain perturb peruse pervade pester pet petrify phase
phone photo phrase pick picket pickle picture piece pierce pig pike pile pilfer pillage pillow
pilot pin pinch pine ping pink pip pipe pique pirate pit pitch pity pivot placate place plague
plait plan plane plank plant plate play plead please pleat pledge plight plod plop plot plough plow
pluck plug plumb plume plummet plump plunder plunge plunk ply poach pock pocket pod point poise
poison poke pole police polish poll pollute ponder pony poo pool poop pop pore port portray pose
posit possess post posture pot potter pounce pound pour pout powder power practise praise prance
prank prattle pray preach precede predate predict preempt preen preface prefix preheat premise prep
prepare present preside press presume pretend prevail prevent prey price prick prickle pride prime
primp print prize probe proceed procure prod produce profane profess proffer profile profit prolong
promise promote prompt proof prop propose prosper protect prove provide provoke prowl prune pry
psych publish pucker puddle puff puke pull pulp pulsate pulse pummel pump pun punch punish punt
puree purge purify purl purpose purr purse pursue push putt putter puzzle quack quaff quail quake
qualify quarry quash quaver quell quench query quest queue quibble quicken quiet quieten quilt quip
quiver quote rabbit race rack radiate radio raffle raft rag rage raid rail rain raise rake rally
ram ramble ramp rampage ranch range rank rankle ransack ransom rant rap rasp rat rate ratify ration
rattle ravage rave ravel raze razz reach react ready realise realize ream reap reapply rear rearm
reason rebate reboot rebuff rebuke recall recant recede receive recess recheck recite reckon
reclaim recline recoil record recount recoup recover rectify recycle redden redeem redial reduce
reef reek reel reenter referee refill refine reflect reform refresh refuel refund refuse refute
regain regale regard regress regroup rehash reheat reign rein reissue reject rejoice rejoin relapse
relate relax relay release relent relieve relish relive reload rely remain remark remarry remedy
remind remix remodel remove rename render renege renew rent reopen reorder repack repaint repair
repeal repeat repent replace replant replay reply report repose repress repulse repute request
require reroute rescind rescue reseal resent reserve reshape reside resign resist resize resolve
resort resound respect respond rest restart restate restock restore result resume retail retain
retch retest retire retort retouch retrace retract retrain retreat retry return retype reunite
reuse rev revamp reveal revel revenge revere reverse revert review revile revise revisit revive
revoke revolt revolve reward rewire reword rework rhyme rib riddle ridge riff rifle rig right rile
rim rinse riot rip ripen ripple risk rival rivet roam roar roast rob robe rock rocket roil roll
romance romp roof rook room roost root rope rot rotate rouge rough roughen round rouse roust rout
rove row rub rue ruffle ruin rule rumba rumble rummage rumor rumple rupture rush rust rustle rut
sack sadden saddle sag sail salt salute salvage salve samba sample sand sap sass sate satisfy sauce
saunter savage save savor savour saw scab scald scale scalp scam scamper scan scar scare scarf
scatter scent scheme school scoff scold scoop scoot scope scorch score scorn scour scourge scout
scowl scram scrap scrape scratch scrawl scream screen screw scribe scrimp script scroll scrub scrum
scrunch scud scuff scuffle scull sculpt scurry scuttle scythe seal seam sear search season seat
secede seclude second secrete secure sedate seduce seed seem seep seesaw seethe seize select sense
sentence serve service settle sever sew sex shack shackle shade shadow shaft sham shamble shame
shape share sharpen shatter shave shear sheathe sheer sheet shell shelter shelve shield shift shim
shimmer shimmy shin shine shingle ship shirk shiver shoal shock shoo shop shore short shorten shout
shove shovel show shower shred shriek shrill shrimp shrivel shroud shrug shuck shuffle shun shunt
shush shuttle shy sicken side sidle sieve sift sigh sight sign signal signify silence silt silver
simmer simper sin single sip siphon sire site situate size sizzle skate sketch skew skewer ski skid
skim skimp skin skip skirt skitter skive skulk skunk skydive slack slacken slag slake slam slant
slap slash slate slave slaver sled sledge sleet sleeve sleuth slew slice slick slight slim slime
slip slither sliver slobber slog slop slope slosh slot slouch slow slug sluice slum slump slur
slurp slush smack smart smarten smash smear smell smelt smile smirk smoke smolder smooch smooth
smother smudge smuggle snack snag snake snap snare snarl snatch sneak sneer sneeze snicker sniff
sniffle snip snipe snitch snivel snog snoop snooze snore snort snow snub snuff snuffle snuggle soak
soap soar sob sober sock soften soil solace solder sole solicit solo solve soothe sop sorrow sort
sound soup sour source souse sow space spade spam span spank spar spare spark sparkle spat spatter
spawn spay spear specify speck speckle spell spew spice spike spill spindle spiral spirit spite
splash splat splay splice splint splurge spoil sponge spoof spook spool spoon sport spot spout
sprain sprawl spray sprint sprout spruce spur spurn spurt sputter spy squall square squash squat
squawk squeak squeal squeeze squelch squint squire squirm squirt squish stab stable stack staff
stage stagger stain stake stale stalk stall stammer stamp staple star starch stare start startle
starve stash state stave stay steady steam steel steep steer stem step stew stiff stiffen stifle
still stint stir stitch stock stoke stomp stone stoop stop store storm stow strain strand strap
stray streak stream stress stretch strip stripe stroke stroll strum strut stub stud study stuff
stumble stump stun stunt stutter style stylize sub subdue subside succeed succumb suck suckle
suction sue suffer suffice sugar suggest suit sulk sully sum summer summon sun sup supply support
suppose surf surface surge surmise surpass survey survive suspend suss sustain suture swab swaddle
swagger swamp swan swank swap swarm swat swathe sway sweeten swell swelter swerve swig swill
swindle swipe swirl swish switch swivel swoon swoop swoosh swot sync syringe tab table tack tackle
tag tail tailor taint talk tally tame tamp tamper tan tangle tango tank tap tape taper tar target
tarnish tarry task tassel taste tat tattle tattoo taunt tax taxi team tease tee teem teeter teethe
temp temper tempt tend tender tense tent tenure term terrace terrify test testify tether text
texture thank thatch thaw theme thicken thieve thin thirst thrash thread thresh thrill thrive throb
throng thrum thud thumb thump thunder thwack thwart tick ticket tickle tide tidy tie tighten tile
till tilt timber time tin ting tinge tingle tinker tinkle tint tip tiptoe tire tithe title toady
toast toddle toe toggle toil toll tone tongue tool toot top topple torch torque torture toss tot
total tote totter touch tough toughen tour tousle tout tow towel tower toy trace track trade trail
train traipse tram tramp trample trap trash travel trawl treat treble tree trek tremble trench
trend trial trick trickle trifle trill trim trip triple troll troop trot trouble trounce trowel
truck trudge trump trundle truss trust try tube tuck tuft tug tumble tune tunnel turf turn tussle
tut tutor twang tweak tweet twiddle twig twin twine twinkle twirl twist twitch twitter type typify
umpire unblock unbolt uncoil uncork uncover uncurl undress unearth unfold unfurl unhook unify unite
unlace unleash unlink unload unlock unmask unnerve unpack unpick unravel unroll unscrew unseal
unseat untie untwist unveil update upend upgrade uplift upload uproot upstage upturn urge urinate
use usher usurp utilize utter vacate vacuum valet value vamp vanish vape vary vault vaunt veer veil
vein vend veneer vent venture verge verify verse vest vet vex vibrate video vie view vilify violate
visit voice void volley vomit vote vouch vow voyage wad waddle wade waffle waft wag wage wager
waggle wail wait waive waken walk wall wallop wallow waltz wander wane wangle want war warble ward
warm warn warp wash waste watch water wave waver wax weaken wean weapon weary weasel weather web
wed wedge wee weed weigh weight welcome weld well welt wend wet whack whale wham wheedle wheel
wheeze whelp whet whiff while whimper whine whinge whinny whip whir whirl whisk whisper whistle
whiten whittle whoop whoosh widen widow wield wig wiggle wile will wilt wince winch wine wing wink
winter wipe wire wise wish witch wither witness wobble wonder woo wood woof word work worm worry
worsen worship wound wow wrack wrangle wrap wreak wreathe wreck wrench wrest wrestle wriggle
wrinkle writhe wrong yacht yak yank yap yaw yawn yearn yell yellow yelp yen yield yip yodel yoke
yowl zap zero zing zip zipper zone zoom
