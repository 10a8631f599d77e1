abate abide abort absorb abuse accent accept access accuse ace ache achieve act adapt add adjust
admire adopt adore adorn advance advise affect afford age agree aid ail aim air alarm alert align
allow ally alter amass amaze amble amend amuse anger angle annoy answer ape appeal appear apply
arch argue arm arrange arrest arrive ascend ask assert assess assign assist assume assure atone
attach attack attain attempt attend attract avail avert avoid await award awe babble back baffle
bag bail bait bake balance balk ban band bang banish bank bar bare bark barter base bash bask baste
bat bathe batter battle bawl beam beckon bed beep beg behave belch believe bellow belong belt
betray bias bide bill blab blame blare blast blaze bleat blend bless blink bloat block bloom blot
bluff blur blurt blush board boast boat bob boil bolt bomb bond book boom boost boot bop border
bore borrow boss botch bother bounce bound bow bowl box brace brag braid brake branch brave brawl
bray breach breathe brew broil brood browse bruise brush bubble buck buckle bud budge buff bug
bulge bump bundle burn burp burrow bury bust bustle butt butter button buzz cage call calm camp
cancel canter cap capture care carry cart carve cash cater cause cave cease cede center chafe chain
chance change chant char charge charm chart chase chat chatter cheat check cheep cheer chew chide
chill chime chip chirp choke chomp chop chuck chug churn circle cite claim clamp clang clank clap
clash clasp claw clean clear clench click climb clink clip clog clone close clot cloud club cluck
clump cluster clutch coach coast coat coax code coerce coil coin collect color comb combine comfort
command compare compete con connect consist contain convert coo cook cool cope copy corner correct
cough count court cover covet crack cradle craft cram cramp crank crash crave crawl creak cream
crease create credit croak croon crop cross crouch crow crowd crown cruise crumble crunch crush cry
cuddle cue cull cup curb cure curl curse curve cycle dab dabble dam damage damp dampen dance dangle
dare darken darn dart dash date daub daunt dawn daze dazzle debate decay decide deck declare decode
deduce deem deepen defeat defend define defy delay delete delight deliver delve demand dent deny
depart depend derive deserve design desire destroy detail detain detect detest detour develop
devise devote devour dial dice die diet differ digest dilute dim din dine ding dip direct discuss
display divert divide dock dodge dog dole donate doom dose dot dote double doubt douse down doze
draft drag drain drape dread dream dredge dress drift drill drip drool droop drop drown drug drum
dry dub duck dull dump dunk dupe dust dye earn ease ebb edge edit eject elate elect elope elude
email emerge employ empty enable enact encode end endure engage enjoy enlist enrich ensue ensure
entail enter entice envy equal erase erect erode err erupt escape escort etch evade evict evoke
evolve exalt examine exceed excite excuse exert exhale exile exist exit expand expect expire
explain explore export expose extend eye face fade fail faint fake fan fancy fare farm fast fasten
fatten fax faze fear feast feign fence fend fetch figure file fill film filter fine finish fire
fish fit fix fizz flag flail flake flame flank flap flare flash flatten fleck flex flick flinch
flip flirt flit float flock flog flood floor flop floss flour flow flower fluff flush flutter foam
focus fog foil fold follow fool forage force ford forge fork form foster foul found fox frame fray
free fret frown fry fuel fumble fume fund furl fuse fuss gab gag gain gallop gamble gape garden
gash gasp gather gauge gawk gaze gel giggle gild glance glare glaze gleam glean glide glint glisten
glitter gloat gloss glow glue gnaw goad gobble golf gore gouge govern grab grace grade graft grant
grasp grate graze greet grieve grill grin grip gripe grit groan groom ground group growl grunt
guard guess guide gulp gush gust gut hack hail halt halve hammer hamper hand handle happen harden
harm hash hasten hatch hate haul haunt head heal heap heat heave hedge heed heel heft help hem herd
hike hinder hinge hint hire hiss hitch hoard hoax hobble hoe hog hoist hone honk honor hook hoot
hop hope hose host house hover howl huddle huff hug hum humor hunt hurdle hurl hurry hush hustle
hype ice idle ignite ignore imagine impact imply import impose improve include indent induce infect
inform inhale injure ink insert insist inspect inspire insult intend invade invent invest invite
irk iron issue itch jab jack jail jam jar jeer jerk jest jig jilt jingle jive jog join joke jolt
jostle jot joust judge juggle jumble jump jut key kick kid kill kindle kiss knead knit knock knot
label labor lace lack lag lament land lap lapse lash last latch laud laugh launch laze leach leak
lean leap learn lease leash leer lessen level levy lick lie lift like lilt limit limp line linger
link lisp list listen litter live load loan loathe lob locate lock lodge log loiter loll long look
loom loop loosen loot lop lope lounge love lower lug lull lumber lump lunch lunge lurch lure lurk
mail maim manage map mar march mark market marry marvel mash mask mass master match mate matter
mature maul measure meddle meld melt menace mend mention meow merge merit mesh mess mete mew
migrate milk mill mime mince mind mine mingle mire miss mist mix moan mob mock model modify mold
molt moo moor mop mope mount mourn move mow muck mug mulch mull mumble munch murmur muse muster
mutate mute mutter nab nag nail name nap narrow near need negate nest nestle net nibble nick nip
nod notch note notice notify nourish nudge numb number nurse nuzzle obey object oblige observe
obtain occupy offend offer ogle oil ooze open oppose opt orbit order orient oust owe own pace pack
pad paddle pain paint pair pale pamper pant paper parade pardon pare park parse part pass paste pat
patch pause pave paw pawn peak peal peck pedal peddle peek peel peep peer peg pelt pen perch
perform perish perk pester pet phone pick pierce pile pilot pin pinch pine ping pip pipe pit pitch
pity pivot place plan plane plant play plead please pleat pledge plod plop plot plow pluck plug
plunge ply poach point poise poison poke police polish poll ponder pool pop pore pose post pot
pounce pound pour pout power praise prance prank pray preach preen prepare present press pretend
prevent prey price prick prime print probe prod produce profit promise prompt prop protect prove
provide prowl prune pry puff pull pulp pulse pump punch punish punt purge purr pursue push puzzle
quack quake quell quench query queue quiver quote race rack rage raid rain raise rake rally ram
ramble ranch range rank rant rap rasp rate rattle rave raze reach react reap rear reason recall
recede receive recite reckon record recover redeem reduce reek reel refill refine reflect reform
refund refuse regain regard reheat reign reject relate relax relay release relent relish reload
rely remain remark remind remove rename render renew rent reopen repair repeal repeat repent
replace replay reply report request rescue resent reserve reside resign resist resort respect
respond rest restart restore result resume retail retain retire retort retreat return reuse rev
reveal revere reverse revert review revise revive reward rhyme rig rile rinse riot rip ripen ripple
risk roam roar roast rob rock roll romp roost root rope rot rotate round rouse rout rove row rub
ruin rule rumble rush rust rustle sack sag sail salt salute sample sand sap sate save savor saw
scald scale scam scan scar scare scatter scent scheme scoff scold scoop scoot scorch score scorn
scour scout scowl scrap scrape scratch scream screen screw scroll scrub scuff scuttle seal sear
search seat secure seed seem seep seethe seize select sense serve settle sever sew shade shadow
shame shape share shatter shave shear shelter shield shift shimmer shine ship shirk shiver shock
shop shout shove shovel show shower shred shriek shrug shuffle shun side sift sigh sight sign
signal simmer sin sip size sizzle skate sketch skew ski skid skim skin skip slam slant slap slash
slice slip slither slog slop slope slosh slot slow slump slur slurp smack smart smash smear smell
smile smirk smoke smudge snag snap snare snarl snatch sneak sneer sneeze sniff snip snipe snoop
snooze snore snort snow snub soak soap soar sob soften soil solve soothe sop sort sound sow space
span spar spare spark sparkle spawn spell spew spice spike spill spiral splash splice spoil sponge
spoon spot spout sprain sprawl spray sprint sprout spur spurn spurt spy square squash squat squeak
squeal squeeze squint squirm stab stack staff stage stain stalk stall stamp star stare start starve
stash state stay steam steep steer stem step stew stifle stir stitch stock stoke stomp stoop stop
store storm stow strain strand strap stray streak stream stress stretch strip stroke stroll strum
strut stub study stuff stumble stump stun stunt style succeed suck sue suffer suggest suit sulk sum
summon sun sup supply support suppose surf surge survey survive swab swap swarm swat sway swell
swerve swipe swirl swish switch swoon swoop tack tackle tag tail tailor taint talk tally tame tamp
tamper tan tangle tap tape tar target taste taunt tax taxi team tease teem tempt tend tense test
tether text thank thaw thin thrash thread thrill thrive throb thud thumb thump thunder tick tickle
tidy tie tile till tilt time tinge tingle tinker tint tip tiptoe tire toast toddle toil tone toot
top topple toss total tote totter touch tour tout tow toy trace track trade trail train tramp
trample trap travel trawl treat trek tremble trick trickle trill trim trip trot trouble trudge
trust try tuck tug tumble tune tunnel turn tutor tweak tweet twine twinkle twirl twist twitch type
unfold unify unite unload unlock unpack unroll untie unveil update uproot urge use usher utter
value vanish vary vault veer vent venture verge verify vex vie view voice void vote vouch vow
waddle wade waft wag wage wager wail wait waive waken walk wallow waltz wander wane want warm warn
warp wash waste watch water wave waver wax weaken wean weather wed wedge weed weigh welcome weld
wet whack wheel whine whip whir whirl whisk whisper whistle whiten widen wield wiggle will wilt
wince wink wipe wire wish wither wobble wonder woo work worry worsen wound wow wrap wreck wrench
wrestle wriggle yank yap yawn yearn yell yelp yield yip yodel yoke zap zip zoom
