aback abate abated abates abating abbey abbeys abet abide abided abides abiding able abler ablest
aboard abode abodes abort aborted aborting aborts about above abroad absent absorb absorbed absorbs
absurd abuse abused abuses abusing abyss accent accented accents accept accepted accepts access
accessed accesses accuse accused accuses accusing ace aced aces ache ached aches achieve achieved
achieves aching acid acids acing acorn acorns acre acres acrid across act acted acting action
actions active actor actors acts actual acute adage adages adapt adapted adapting adapts add added
adder adders adding adds adept adjust adjusted adjusts admire admired admires admiring admit admits
ado adobe adopt adopted adopting adopts adore adored adores adoring adorn adorned adorning adorns
adrift ads adult adults advance advanced advances advice advise advised advises advising aerial
afar affair affect affected affects afford afforded affords afloat afoot afraid aft after again
against agate age aged agency agenda agent agents ages agile aging aglow ago agog agony agree
agreed agreeing agrees aha ahead ahoy aid aide aided aides aiding aids ail ailed ailing ails aim
aimed aiming aims air aired airier airiest airing airs airy aisle aisles ajar akin alarm alarmed
alarming alarms alas album albums alder alders ale alert alerted alerting alerts ales alga algae
alias alibi alibis alien aliens align aligned aligning aligns alike alive all alley alleys allied
allies allow allowed allowing allows alloy alloys ally allying almond almonds almost alms aloe
aloes aloft alone along aloof aloud alpha already also altar altars alter altered altering alters
alto altos always amass amassed amasses amassing amaze amazed amazes amazing amber amble ambled
ambles ambling amen amend amended amending amends amid amiss amoeba among amount amounts amp ample
amps amuse amused amuses amusing anchor anchors ancient and anew angel angels anger angered
angering angers angle angled angles angling angrier angriest angry animal animals ankle ankles
annoy annoyed annoying annoys annual anode anodes anon another answer answered answers ant antenna
antennas anthem anthems anti antler antlers ants anvil anvils any anyhow anyone anyway aorta aortas
apart ape aped apes apex apexes aphid aphids aping appeal appealed appeals appear appeared appears
apple apples applied applies apply applying apricot apricots apron aprons apse apses apt aqua arbor
arbors arc arcade arch arched arches arching arcs arctic ardent are area areas arena arenas argue
argued argues arguing aria arias arid arise arises arising ark arks arm armed armies arming armor
armors arms army aroma aromas arose around arrange arranged arranges array arrays arrest arrested
arrests arrive arrived arrives arriving arrow arrows art article articles artist artists arts arty
ascend ascended ascends ash ashen ashes ashore aside ask asked askew asking asks asleep asp aspect
aspects aspen aspens asps assert asserted asserts assess assessed assesses asset assets assign
assigned assigns assist assisted assists assume assumed assumes assuming assure assured assures
assuring aster asters astray astute ate atlas atlases atoll atolls atom atomic atoms atone atoned
atones atoning atop attach attached attaches attack attacked attacks attain attained attains
attempt attempts attend attended attends attic attics attract attracts audio audit auk auks aunt
aunts aura auras author authors auto autos autumn autumns avail availed availing avails avenue
avenues avert averted averting averts avid avoid avoided avoiding avoids await awaited awaiting
awaits awake awakes awaking award awarded awarding awards aware away awe awed awes awful awing awl
awls awoke awry axe axes axial axis axle axles aye azure babble babbled babbles babbling babe babes
babies baby back backed backing backs bacon bad bade badge badger badgers badges badly baffle
baffled baffles baffling bag bagel bagels bagged bagging baggy bags bah bail bailed bailing bails
bait baited baiting baits bake baked baker bakers bakes baking balance balanced balances bald
balder baldest bale bales balk balked balking balks ball ballet ballets balloon balloons balls balm
balms balmy balsa bamboo bamboos ban banal banana bananas band banded banding bandit bandits bands
bane banes bang banged banging bangs banish banished banishes banjo banjos bank banked banker
bankers banking banks banned banner banners banning bans bar barb barber barbers barbs bard bards
bare bared barely barer bares barest barge barges baring bark barked barking barks barley barn
barns baron barons barred barrel barrels barren barring bars barter bartered barters base based
bases bash bashed bashes bashing basic basil basils basin basing basins basis bask basked basket
baskets basking basks bass basses baste basted bastes basting bat batch batches bath bathe bathed
bathes bathing baths baton batons bats batted batter battered batters batting battle battled
battles battling bawl bawled bawling bawls bay bays beach beaches beacon beacons bead beads beady
beak beaker beakers beaks beam beamed beaming beams bean beans bear beard beards bearing bears
beast beasts beat beaten beating beats beauty beaver beavers because beckon beckoned beckons become
becomes becoming bed bedded bedding beds bedtime bee beech beeches beef been beep beeped beeping
beeps beer beers bees beet beetle beetles beets before beg began begged begging begin begins begs
begun behalf behave behaved behaves behaving behind behold beholds beige being beings belch belched
belches belching belief believe believed believes bell bellies bellow bellowed bellows bells belly
belong belonged belongs below belt belted belting belts bench benches bend bending bends beneath
bent beret berets berries berry berth berths beside best bet beta betray betrayed betrays bets
better betting between bevy beyond bias biased biases biasing bib bibs bid bidding bide bided bides
biding bids big bigger biggest bike bikes bile bilge bill billed billing bills bin binary bind
binding binds bins birch birches bird birds birth bison bit bite bites biting bitten bitter blab
blabbed blabbing blabs black blacker blackest blade blades blame blamed blames blaming bland
blander blandest blank blanket blankets blanks blare blared blares blaring blast blasted blasting
blasts blaze blazed blazes blazing bleach bleak bleaker bleakest bleat bleated bleating bleats bled
bleed bleeding bleeds blend blended blending blends bless blessed blesses blessing blew blind
blinds blink blinked blinking blinks blip blips bliss bloat bloated bloating bloats blob blobs bloc
block blocked blocking blocks blocs blog blogs blond blonde blood bloom bloomed blooming blooms
blossom blossoms blot blots blotted blotting blow blowing blown blows blue bluer bluest bluff
bluffed bluffing bluffs blunt blunter bluntest blur blurred blurring blurs blurt blurted blurting
blurts blush blushed blushes blushing boa boar board boarded boarding boards boars boas boast
boasted boasting boasts boat boated boating boats bob bobbed bobbing bobs bod bodies bods body bog
bogs bogus boil boiled boiling boils bola bolas bold bolder boldest bolt bolted bolting bolts bomb
bombed bombing bombs bond bonded bonding bonds bone bones bonnet bonnets bonus bonuses bony boo
book booked booking books boom boomed booming booms boon boons boor boors boost boosted boosting
boosts boot booted booth booths booting boots bop bopped bopping bops border bordered borders bore
bored bores boring born borne borrow borrowed borrows boss bossed bosses bossing bossy bot botany
botch botched botches botching both bother bothered bothers bots bottle bottles bottom bottoms
bough boughs bought bounce bounced bounces bouncing bound bounded bounding bounds bounty bout bouts
bow bowed bowing bowl bowled bowling bowls bows box boxed boxes boxing boy boys bra brace braced
braces bracing brag bragged bragging brags braid braided braiding braids brain brains brake braked
brakes braking bran branch branched branches brand brands bras brash brass brat brats brave braved
braver braves bravest braving brawl brawled brawling brawls brawn bray brayed braying brays breach
breached breaches bread breads break breaking breaks breath breathe breathed breathes breaths bred
breed breeding breeds breeze breezes breezy brew brewed brewing brews briar brick bricks bride
brides bridge bridges brie brief briefer briefest bright brighter brim brims brine bring bringing
brings brink briny brisk brisker briskest bro broad broader broadest broil broiled broiling broils
broke broken bronze brood brooded brooding broods brook brooks broom brooms bros broth brother
brothers broths brow brown browner brownest brows browse browsed browses browsing bruise bruised
bruises bruising brush brushed brushes brushing brutal brute brutes bubble bubbled bubbles bubbling
buck bucked bucket buckets bucking buckle buckled buckles buckling bucks bud budded buddies budding
buddy budge budged budges budget budgets budging buds buff buffed buffing buffs bug bugged buggies
bugging buggy bugle bugles bugs build building builds built bulb bulbs bulge bulged bulges bulging
bulk bulky bull bullet bullets bulls bully bum bump bumped bumpier bumpiest bumping bumps bumpy
bums bun bunch bunches bundle bundled bundles bundling bung bungs bunk bunks bunnies bunny buns
buoy buoys burger burgers buried buries burly burn burned burning burns burnt burp burped burping
burps burr burrow burrowed burrows burrs burst bursting bursts bury burying bus buses bush bushes
bushy busier busiest bust busted busting bustle bustled bustles bustling busts busy but butler
butlers butt butted butter buttered butters butting button buttoned buttons butts buy buyer buyers
buying buys buzz buzzed buzzes buzzing bye byte bytes cab cabbage cabbages cabin cabins cable
cables cabs cacao cache cacti cactus cad cadet cadets cads cafe cafes cage caged cages caging cairn
cairns cake cakes call called calling calls calm calmed calmer calmest calming calms calves cam
came camel camels cameo cameos camera cameras camp camped camper campers camping camps cams can
canal canals cancel canceled cancels cancer cancers candies candle candles candy cane canes canned
cannon cannons cannot canny canoe canoes canon canons canopies canopy cans canter cantered canters
canyon canyons cap cape caper capers capes capped capping caps captain captains capture captured
captures car carat carats carbon card cards care cared career careers careful carer carers cares
cargo cargos caring carol carols carp carpet carpets carps carried carries carrot carrots carry
carrying cars cart carted carting carton cartons carts carve carved carves carving case cases cash
cashed cashes cashing casino casinos cask casks cast caste castes casting castle castles casts
casual cat catch catches catching cater catered catering caters cats cattle caught cause caused
causes causing cave caved cavern caverns caves caving cease ceased ceases ceasing cedar cedars cede
ceded cedes ceding celery cell cellar cellars cello cellos cells cement cent center centered
centers central centre cents cereal cereals certain chafe chafed chafes chafing chain chained
chaining chains chair chairs chalk chalks chamber chambers champ champs chance chanced chances
chancing change changed changes changing channel channels chant chanted chanting chants chaos chap
chapel chapels chaps chapter chapters char charge charged charges charging charm charmed charming
charms charred charring chars chart charted charting charts chase chased chases chasing chasm
chasms chat chats chatted chatter chatters chatting cheap cheaper cheapest cheat cheated cheating
cheats check checked checking checks cheek cheeks cheep cheeped cheeping cheeps cheer cheered
cheering cheers cheese cheeses chef chefs cherries cherry chess chest chests chew chewed chewing
chews chewy chic chick chicken chickens chicks chide chided chides chiding chief chiefs child chili
chilis chill chilled chilling chills chilly chime chimed chimes chiming chimp chimps chin chins
chip chipped chipping chips chirp chirped chirping chirps chit chits chive chives choir choirs
choke choked chokes choking chomp chomped chomping chomps choose chooses choosing chop chopped
chopping chops chord chords chore chores chorus choruses chose chosen chuck chucked chucking chucks
chug chugged chugging chugs chum chums chunk chunks church churches churn churned churning churns
chute chutes cicada cicadas cider ciders cigar cigars cinder cinders cinema cinemas circle circled
circles circling circus circuses cite cited cites cities citing citizen citizens citrus city civic
civil clad claim claimed claiming claims clam clamp clamped clamping clamps clams clan clang
clanged clanging clangs clank clanked clanking clanks clans clap clapped clapping claps clash
clashed clashes clashing clasp clasped clasping clasps class classes clause clauses claw clawed
clawing claws clay clays clean cleaned cleaner cleanest cleaning cleans clear cleared clearer
clearest clearing clears cleat cleats clef clefs cleft clench clenched clenches clerk clerks clever
cleverer click clicked clicking clicks client clients cliff cliffs climb climbed climbing climbs
cling clinging clings clinic clinics clink clinked clinking clinks clip clipped clipping clips
cloak cloaks clock clocks clod clods clog clogged clogging clogs clone cloned clones cloning close
closed closer closes closest closet closets closing clot cloth clothes cloths clots clotted
clotting cloud clouded cloudier clouding clouds cloudy clove clover clovers cloves clown clowns
club clubbed clubbing clubs cluck clucked clucking clucks clue clues clump clumped clumping clumps
clumsy clung cluster clusters clutch clutched clutches coach coached coaches coaching coal coals
coarse coarser coarsest coast coasted coasting coasts coat coated coating coats coax coaxed coaxes
coaxing cob cobra cobras cobs cocoa cocoas coconut coconuts cod coda codas code coded codes coding
cods coerce coerced coerces coercing coffee coffees cog cogs coil coiled coiling coils coin coined
coining coins cola colas cold colder coldest collar collars collect collects colon colonies colons
colony color colored coloring colors colt colts column columns coma comas comb combed combine
combined combines combing combs come comedies comedy comes comet comets comfort comforts comic
comics coming comma command commands commas common compare compared compares compete competed
competes compost composts con conch conches condo condos cone cones connect connects conned conning
cons consist consists contain contains control convert converts coo cooed cooing cook cooked cookie
cookies cooking cooks cool cooled cooler coolest cooling cools coop coops coos coot coots cop cope
coped copes copied copies coping copper coppers cops copy copying coral corals cord cords core
cores corgi corgis cork corks corn corner cornered corners corns correct corrects cosier cosiest
cosmic cosmos cost costing costly costs costume costumes cosy cot cots cottage cottages cotton
cottons couch couches cougar cougars cough coughed coughing coughs could count counted counties
counting country counts county coup couple couples course courses court courted courting courts
cousin cousins cove cover covered covering covers coves covet coveted coveting covets cow cowl
cowls cows coy coyer coyest coyote coyotes cozier coziest cozy crab crabs crack cracked cracking
cracks cradle cradled cradles cradling craft crafted crafting crafts crafty crag crags cram crammed
cramming cramp cramped cramping cramps crams crane cranes crank cranked cranking cranks crash
crashed crashes crashing crate crater craters crates crave craved craves craving crawl crawled
crawling crawls crayon crayons craze crazier craziest crazy creak creaked creaking creaks cream
creamed creaming creams creamy crease creased creases creasing create created creates creating
creature credit credited credits creed creeds creek creeks creep creeping creeps creepy crepe
crepes crept cress crest crests crew crews crib cribs cricket crickets cried cries crime crimes
crisis crisp crisper crispest critic critics croak croaked croaking croaks crone crones crook
crooks croon crooned crooning croons crop cropped cropping crops cross crossed crosses crossing
crouch crouched crouches crow crowd crowded crowding crowds crowed crowing crown crowned crowning
crowns crows crude cruder crudest cruel crueler cruelest cruise cruised cruises cruising crumb
crumble crumbled crumbles crumbs crunch crunched crunches crush crushed crushes crushing crust
crusts crux cry crying crypt crypts crystal crystals cub cube cubes cubic cubs cud cuddle cuddled
cuddles cuddling cuds cue cued cues cuff cuffs cuing cull culled culling culls cult cults cup
cupped cupping cups cur curb curbed curbing curbs curd curds cure cured cures curing curl curled
curlier curliest curling curls curly curry curs curse cursed curses cursing curt curtain curtains
curve curved curves curving cusp cusps custom cut cute cuter cutest cuts cutting cyan cycle cycled
cycles cycling cynic cynics cyst cysts czar czars dab dabbed dabbing dabble dabbled dabbles
dabbling dabs dad dads daft dagger daggers dailies daily dainty dairies dairy dais daisies daisy
dale dales dam damage damaged damages damaging dame dames dammed damming damp damped dampen
dampened dampens damper dampest damping damps dams dance danced dancer dancers dances dancing
danger dangers dangle dangled dangles dangling dank dare dared dares daring dark darken darkened
darkens darker darkest darn darned darning darns dart darted darting darts dash dashed dashes
dashing data date dated dates dating daub daubed daubing daubs daughter daunt daunted daunting
daunts dawn dawned dawning dawns day daylight days daze dazed dazes dazing dazzle dazzled dazzles
dazzling dead deadly deaf deafer deafest deal dealer dealers dealing deals dealt dean deans dear
dearer dearest dearly death debate debated debates debating debit debris debt debts debut decade
decades decal decals decay decayed decaying decays decent decide decided decides deciding deck
decked decking decks declare declared declares decode decoded decodes decoding decor decoy decoys
deduce deduced deduces deducing deed deeds deem deemed deeming deems deep deepen deepened deepens
deeper deepest deer defeat defeated defeats defend defended defends defer defied defies define
defined defines defining deft defter deftest defy defying degree degrees deities deity delay
delayed delaying delays delete deleted deletes deleting deli delight delights delis deliver
delivers dell dells delta deltas deluge delve delved delves delving demand demanded demands demi
demo demon demons demos den denied denies denim dens dense denser densest dent dental dented
denting dents deny denying depart departed departs depend depended depends depot depots depth
derive derived derives deriving desert deserts deserve deserved deserves design designed designs
desire desired desires desiring desk desks dessert desserts destroy destroys detail detailed
details detain detained detains detect detected detects deter detest detested detests detour
detoured detours develop develops device devices devil devils devise devised devises devising
devote devoted devotes devoting devour devoured devours dew dewy dial dialed dialing dials diamond
diamonds diaries diary dice diced dices dicing did die died dies diesel diet dieted dieting diets
differ differed differs dig digest digested digests digging digit digits digs dike dikes dilute
diluted dilutes diluting dim dime dimes dimmed dimmer dimmest dimming dims din dine dined diner
diners dines ding dinged dinging dingo dingos dings dining dinned dinner dinners dinning dins diode
diodes dip dipped dipping dips dire direct directed directs direr direst dirge dirt dirtier
dirtiest dirty disc disco discos discs discuss dish dishes disk disks dismal display displays
distant ditch ditches ditto ditty diva divas dive diver divers divert diverted diverts dives divide
divided divides dividing divine diving dizzier dizziest dizzy doc docile dock docked docking docks
docs doctor doctors dodge dodged dodges dodging dodo dodos doe doer does dog dogged dogging dogs
doing dole doled doles doling doll dollar dollars dolls dolly dolphin dolphins dolt dolts domain
domains dome domes don donate donated donates donating done donkey donkeys donor donors dons donut
donuts doom doomed dooming dooms door doors dose dosed doses dosing dot dote doted dotes doting
dots dotted dotting double doubled doubles doubling doubt doubted doubting doubts dough doughs dour
douse doused douses dousing dove doves down downed downing downs downy doze dozed dozen dozens
dozes dozing drab draft drafted drafting drafts drag dragged dragging dragon dragons drags drain
drained draining drains drake drakes dram drama dramas drams drank drape draped drapes draping draw
drawer drawers drawing drawn draws dread dreaded dreading dreads dream dreamed dreaming dreams
dreamt dreamy dreary dredge dredged dredges dredging dregs dress dressed dresses dressing drew
dried drier dries driest drift drifted drifting drifts drill drilled drilling drills drink drinking
drinks drip dripped dripping drips drive driven driver drivers drives driving drone drones drool
drooled drooling drools droop drooped drooping droops drop dropped dropping drops drove drown
drowned drowning drowns drowsy drug drugged drugging drugs druid druids drum drummed drumming drums
drunk dry dryer dryers drying dual dub dubbed dubbing dubs duck ducked ducking ducks duct ducts dud
dude dudes duds due duel duels dues duet duets duh duke dukes dull dulled duller dullest dulling
dulls duly dumb dumber dumbest dummy dump dumped dumping dumps dune dunes dunk dunked dunking dunks
duo duos dupe duped dupes duping during dusk dusky dust dusted dustier dustiest dusting dusts dusty
duties duty dwarf dwarfs dwell dwelling dwells dwelt dye dyed dyeing dyes dying each eager eagle
eagles ear earl earlier earliest earls early earn earned earning earns ears earth earths earthy
ease eased easel easels eases easier easiest easily easing east eastern easy eat eaten eater eaters
eating eats eaves ebb ebbed ebbing ebbs ebony echo echoed echoes eddies eddy edge edged edges
edgier edgiest edging edgy edible edict edicts edit edited editing editor editors edits eel eels
eerie effect effects effort efforts egg eggs ego egos egret egrets eight eighth eighths eights
eighty either eject ejected ejecting ejects eke elate elated elates elating elbow elbows elder
elders eldest elect elected electing elects elegy elephant eleven elf elite elites elk elks elm
elms elope eloped elopes eloping else elude eluded eludes eluding elves email emailed emailing
emails ember embers emerald emerge emerged emerges emerging emit emits empire empires employ
employed employs emptied empties empty emptying emu emus enable enabled enables enabling enact
enacted enacting enacts encode encoded encodes encoding encore end ended ending endless ends endure
endured endures enduring enemies enemy energy engage engaged engages engaging engine engines enjoy
enjoyed enjoying enjoys enlist enlisted enlists enough enrich enriched enriches ensue ensued ensues
ensuing ensure ensured ensures ensuring entail entailed entails enter entered entering enters
entice enticed entices enticing entire entity entree entrees entries entry envied envies envoy
envoys envy envying eon eons epic epics epoch equal equaled equaling equals equip era eras erase
erased erases erasing erect erected erecting erects erode eroded erodes eroding err errand errands
erred erring error errors errs erupt erupted erupting erupts escape escaped escapes escaping escort
escorted escorts espy essay essays estate estates etch etched etches etching eternal ether ethers
ethic ethics ethos evade evaded evades evading eve even evening evens event events ever every eves
evict evicted evicting evicts evil evils evoke evoked evokes evoking evolve evolved evolves
evolving ewe ewes exact exalt exalted exalting exalts exam examine examined examines example exams
exceed exceeded exceeds excel except excess excite excited excites exciting excuse excused excuses
excusing exert exerted exerting exerts exhale exhaled exhales exhaling exile exiled exiles exiling
exist existed existing exists exit exited exiting exits exotic expand expanded expands expect
expected expects expel expert experts expire expired expires expiring explain explains explore
explored explores export exported exports expose exposed exposes exposing extend extended extends
extra extras eye eyed eyeing eyes fable fables fabric fabrics face faced faces facet facets facing
fact factor factors facts fad fade faded fades fading fads fail failed failing fails faint fainted
fainter faintest fainting faints fair fairer fairest fairies fairly fairy faith faiths fake faked
fakes faking falcon falcons fall fallen falling falls false fame families family famine famous fan
fancied fancier fancies fanciest fancy fancying fang fangs fanned fanning fans fare fared fares
faring farm farmed farmer farmers farming farms fast fasted fasten fastened fastens faster fastest
fasting fasts fat fatal fate fates father fathers fatten fattened fattens fatter fattest fatty
fault faults favor fawn fawns fax faxed faxes faxing faze fazed fazes fazing fear feared fearing
fears feast feasted feasting feasts feat feather feathers feats fed fee feeble feed feeding feeds
feel feeling feels fees feet feign feigned feigning feigns feline fell fellow fellows felon felons
felt female females femur femurs fen fence fenced fences fencing fend fended fending fends fennel
fens feral fern ferns ferret ferrets ferries ferry fertile feta fetch fetched fetches fetching
fetid feud feuds fever fevers few fewer fewest fez fib fiber fibers fibs fiddle fiddles fief fiefs
field fields fiend fiends fierce fiercer fiercest fiery fife fifes fifth fifths fifty fig fight
fighting fights figs figure figured figures figuring file filed files filing fill filled filling
fills film filmed filming films filter filtered filters filth fin final finals finch finches find
finding finds fine fined finer fines finest finger fingers fining finish finished finishes finite
fins fir fire fired firefly fires firing firm firmer firmest firmly firs first fish fished fishes
fishing fishy fist fists fit fits fitted fitter fittest fitting five fives fix fixed fixes fixing
fizz fizzed fizzes fizzing fizzy fjord fjords flag flagged flagging flags flail flailed flailing
flails flair flake flaked flakes flaking flaky flame flamed flames flaming flank flanked flanking
flanks flap flapped flapping flaps flare flared flares flaring flash flashed flashes flashing flask
flasks flat flatten flattens flatter flattest flaw flaws flax flea fleas fleck flecked flecking
flecks fled flee fleeing flees fleet fleets flesh flew flex flexed flexes flexing flick flicked
flicking flicks flier fliers flies flinch flinched flinches fling flinging flings flint flip
flipped flipping flips flirt flirted flirting flirts flit flits flitted flitting float floated
floating floats flock flocked flocking flocks floe floes flog flogged flogging flogs flood flooded
flooding floods floor floored flooring floors flop flopped flopping flops flora floral floss
flossed flosses flossing flour floured flouring flours flow flowed flower flowered flowers flowing
flown flows flu fluent fluff fluffed fluffing fluffs fluffy fluid fluids fluke flukes flung flush
flushed flushes flushing flute flutes flutter flutters flux fly flyer flyers flying foal foals foam
foamed foaming foams foamy fob fobs focal focus focused focuses focusing foe foes fog fogged
foggier foggiest fogging foggy fogs foil foiled foiling foils fold folded folder folders folding
folds foliage folk folks follow followed follows folly fond fonder fondest font fonts food foods
fool fooled fooling fools foot for forage foraged forages foraging forbid force forced forces
forcing ford forded fording fords fore forest forests forever forgave forge forged forges forget
forging forgot fork forked forking forks form formal formed former forming forms fort forte forth
forts forty forum forums forward fossil fossils foster fostered fosters foul fouled fouler foulest
fouling fouls found founded founding founds four fours fourth fowl fowls fox foxed foxes foxing
foxy foyer foyers frail frame framed frames framing frank fraud frauds fray frayed fraying frays
freak free freed freedom freeing freely freer frees freest freeze freezes freezing fresh fresher
freshest fret frets fretted fretting friar friars fried friend friends fries frill fringe fringes
fro frog frogs from frond fronds front fronts frost frosts frosty froth frown frowned frowning
frowns froze frozen frugal fruit fruits fry frying fudge fuel fueled fueling fuels full fuller
fullest fully fumble fumbled fumbles fumbling fume fumed fumes fuming fun fund funded funding funds
fungal fungi fungus funky funnier funniest funny fur furies furl furled furling furls furry furs
fury fuse fused fuses fusing fuss fussed fusses fussing fussy future futures fuzz fuzzier fuzziest
fuzzy gab gabbed gabbing gabs gadget gadgets gag gagged gagging gags gain gained gaining gains gait
gaits gal gala galas galaxies galaxy gale gales gall gallon gallons gallop galloped gallops gals
gamble gambled gambles gambling game games gamma gang gangs gap gape gaped gapes gaping gaps garage
garages garb garden gardened gardens garlic gas gases gash gashed gashes gashing gasp gasped
gasping gasps gate gates gather gathered gathers gaudy gauge gauged gauges gauging gaunt gauze gave
gawk gawked gawking gawks gay gaze gazed gazes gazing gear gears gecko geckos gee geek geeks geese
gel gelled gelling gels gem gems gender genders gene general genes genie genies genre genres gent
gentle gentler gentlest gently gents gerbil gerbils germ germs get gets getting ghost ghosts ghoul
ghouls giant giants giddy gift gifted gifts gig giggle giggled giggles giggling gigs gild gilded
gilding gilds gill gills gin ginger gingers gins giraffe giraffes girl girls girth gist give given
gives giving glad gladder gladdest glade glades gladly glance glanced glances glancing gland glands
glare glared glares glaring glass glasses glaze glazed glazes glazing gleam gleamed gleaming gleams
glean gleaned gleaning gleans glee glen glens glib glide glided glider gliders glides gliding glint
glinted glinting glints glisten glistens glitter glitters gloat gloated gloating gloats global
globe globes gloom gloomy glories glory gloss glossed glosses glossing glossy glove gloves glow
glowed glowing glows glue glued glues gluing glum glut gnat gnats gnaw gnawed gnawing gnaws gnome
gnomes gnu gnus goad goaded goading goads goal goals goat goats gob gobble gobbled gobbles gobbling
goblet goblets goblin goblins gobs god gods goes going gold golden golf golfed golfing golfs gone
gong gongs goo good goods gooey goofy goon goons goose gopher gophers gore gored gores gorge gorges
goring gory gosh got gotten gouge gouged gouges gouging gourd gourds govern governed governs gown
gowns grab grabbed grabbing grabs grace graced graces gracing grade graded grades grading graft
grafted grafting grafts grain grains grand grander grandest granite granites grant granted granting
grants grape grapes graph graphs grasp grasped grasping grasps grass grasses grassy grate grated
grates grating grave gravel graver graves gravest gravies gravy gray grayer grayest graze grazed
grazes grazing greasy great greater greatest greedy green greener greenest greet greeted greeting
greets grew grey greyer greyest grid grids grief grieve grieved grieves grieving grill grilled
grilling grills grim grime grimmer grimmest grimy grin grind grinding grinds grinned grinning grins
grip gripe griped gripes griping gripped gripping grips grit grits gritted gritting groan groaned
groaning groans grocer grocers groom groomed grooming grooms gross grosser grossest grotto grottos
ground grounded grounds group grouped grouping groups grove groves grow growing growl growled
growling growls grown grows growth grub grubs gruel gruff grumpy grunt grunted grunting grunts
guard guarded guarding guards guess guessed guesses guessing guest guests guide guided guides
guiding guild guilds guile guilt guilty guise guitar guitars gulf gulfs gull gullies gulls gully
gulp gulped gulping gulps gum gummy gums guru gurus gush gushed gushes gushing gust gusted gusting
gusto gusts gusty gut guts gutted gutter gutters gutting guy guys gym gyms habit habits hack hacked
hacking hacks had hag hags hail hailed hailing hails hairier hairiest hairy hale half hall halls
halo halos halt halted halting halts halve halved halves halving ham hamlet hamlets hammer hammered
hammers hamper hampered hampers hams hamster hamsters hand handed handier handiest handing handle
handled handles handling hands handy hang hanger hangers hanging hangs happen happened happens
happier happiest happy harbor harbors hard harden hardened hardens harder hardest hardier hardiest
hardly hardy hare hares harm harmed harming harms harp harps harsh harsher harshest hart harts
harvest harvests has hash hashed hashes hashing haste hasten hastened hastens hastier hastiest
hasty hat hatch hatched hatches hatching hate hated hates hath hating hats haul hauled hauling
hauls haunt haunted haunting haunts have haven havens having havoc hawk hawks hay hays haze hazel
hazier haziest hazy head headed header headers heading heads heady heal healed healing heals health
healthy heap heaped heaping heaps hear heard hearing hears heart hearth hearts hearty heat heated
heater heaters heath heaths heating heats heave heaved heaven heavens heaves heavier heaviest
heaving heavy hedge hedged hedges hedging heed heeded heeding heeds heel heeled heeling heels heft
hefted hefting hefts hefty height heir heirs held hello helm helmet helmets helms help helped
helper helpers helping helps hem hemmed hemming hemp hems hen hence hens her herb herbal herbs herd
herded herding herds here hermit hermits heroes heroic heron herons hers herself hew hewn hex hexes
hey hiatus hid hidden hide hides hiding high higher highest highly hike hiked hiker hikers hikes
hiking hill hills hilly hilt him himself hinder hindered hinders hinge hinged hinges hinging hint
hinted hinting hints hip hippo hippos hips hire hired hires hiring his hiss hissed hisses hissing
history hit hitch hitched hitches hitching hits hitting hive hives hoard hoarded hoarding hoards
hoax hoaxed hoaxes hoaxing hob hobbies hobble hobbled hobbles hobbling hobby hobo hobos hobs hoe
hoed hoeing hoes hog hogged hogging hogs hoist hoisted hoisting hoists hold holding holds hole
holes holiday holidays holier holiest hollies hollow holly holy home homes hone honed hones honest
honey honeys honing honk honked honking honks honor honored honoring honors hood hoods hoof hoofs
hook hooked hooking hooks hoop hoops hoot hooted hooting hoots hooves hop hope hoped hopes hoping
hopped hopping hops horde hordes horn hornet hornets horns horror horrors horse horses hose hosed
hoses hosing host hosted hostel hostels hosting hosts hot hotel hotels hotter hottest hound hounds
hour hours house housed houses housing hovel hovels hover hovered hovering hovers how however howl
howled howling howls hub hubs huddle huddled huddles huddling hue hues huff huffed huffing huffs
hug huge huger hugest hugged hugging hugs huh hulk hulks hull hulls hum human humane humans humble
humbler humblest humid hummed humming humor humored humoring humors hump humps hums humus hung
hunger hungrier hungry hunk hunks hunt hunted hunter hunters hunting hunts hurdle hurdled hurdles
hurdling hurl hurled hurling hurls hurried hurries hurry hurrying hurt hurting hurts hush hushed
hushes hushing husk huskies husks husky hustle hustled hustles hustling hut hutch hutches huts
hyena hyenas hymn hymns hype hyped hypes hyping ice iced ices icier iciest icing icon icons icy
idea ideal ideals ideas idiom idioms idiot idiots idle idled idler idles idlest idling idol idols
iffy igloo igloos ignite ignited ignites igniting ignore ignored ignores ignoring iguana iguanas
ilk ill ills image images imagine imagined imagines imp impact impacted impacts implied implies
imply implying import imported imports impose imposed imposes imposing improve improved improves
imps inane inch inches include included includes income incomes incur indeed indent indented
indents index indexes indigo indoor induce induced induces inducing inept inert infant infants
infect infected infects infer inform informed informs inhale inhaled inhales inhaling injure
injured injures injuring injury ink inked inking inks inky inlet inlets inn innate inner inns input
inputs insane insect insects insert inserted inserts inset insets inside insides insight insights
insist insisted insists inspect inspects inspire inspired inspires instead insult insulted insults
intact intend intended intends intent intern interns into invade invaded invades invading invent
invented invents invest invested invests invite invited invites inviting ion ions iota iotas irate
ire iris irises irk irked irking irks iron ironed ironies ironing irons irony island islands isle
isles islet islets issue issued issues issuing itch itched itches itching itchy item items its
itself ivies ivory ivy jab jabbed jabbing jabs jack jacked jacket jackets jacking jacks jade jades
jagged jaguar jaguars jail jailed jailing jails jam jamb jambs jammed jamming jams jar jarred
jarring jars jaw jaws jay jays jazz jean jeans jeep jeeps jeer jeered jeering jeers jellies jelly
jerk jerked jerking jerks jerky jersey jerseys jest jested jester jesters jesting jests jet jets
jetties jetty jewel jewels jig jigged jigging jigs jilt jilted jilting jilts jingle jingled jingles
jingling jinx jinxes jive jived jives jiving job jobs jog jogged jogging jogs join joined joining
joins joint joints joist joists joke joked joker jokers jokes joking jollier jolliest jolly jolt
jolted jolting jolts jostle jostled jostles jostling jot jots jotted jotting journey journeys joust
jousted jousting jousts joy joyful joys judge judged judges judging judo jug juggle juggled juggles
juggling jugs juice juices juicier juiciest juicy jumble jumbled jumbles jumbling jumbo jump jumped
jumping jumps jumpy jungle jungles junior juries juror jurors jury just jut jute juts jutted
jutting kale kales karma kayak kayaks keel keels keen keener keenest keep keeper keepers keeping
keeps keg kegs kelp kelps kennel kennels kept kernel kernels kettle kettles key keyed keying keys
khaki kick kicked kicking kicks kid kidded kidding kidney kidneys kids kill killed killing kills
kiln kilns kilo kilos kilt kilts kin kind kinder kindest kindle kindled kindles kindling kindly
king kingdom kingdoms kings kink kinks kiss kissed kisses kissing kit kitchen kitchens kite kites
kits kitten kittens kitty kiwi kiwis knack knacks knave knaves knead kneaded kneading kneads knee
kneel kneeling kneels knees knelt knew knife knight knights knit knits knitted knitting knives knob
knobs knock knocked knocking knocks knoll knolls knot knots knotted knotting know knowing known
knows koala koalas lab label labeled labeling labels labor labored laboring labors labs lace laced
laces lacing lack lacked lacking lacks lacy lad ladder ladders laden ladies ladle ladles lads lady
lag lager lagers lagged lagging lagoon lagoons lags laid lain lair lairs lake lakes lama lamas lamb
lambs lame lament lamented laments lamer lamest lamp lamps lance lances land landed landing lands
lane lanes lanky lantern lanterns lap lapel lapels lapped lapping laps lapse lapsed lapses lapsing
laptop laptops larch larches lard large larger largest lark larks larva larvae laser lasers lash
lashed lashes lashing lass lasses lasso lassos last lasted lasting lasts latch latched latches
latching late lately latent later latest lath lathe lathes laths latte latter lattes laud lauded
lauding lauds laugh laughed laughing laughs launch launched launches lava lavish law lawful lawn
lawns laws lawyer lawyers lax lay layer layers laying lays laze lazed lazes lazier laziest lazing
lazy lea leach leached leaches leaching lead leader leaders leading leads leaf leafier leafiest
leaflet leaflets leafy league leagues leak leaked leaking leaks leaky lean leaned leaner leanest
leaning leans leant leap leaped leaping leaps leapt learn learned learning learns leas lease leased
leases leash leashed leashes leashing leasing least leave leaves leaving led ledge ledges lee leech
leeches leek leeks leer leered leering leers lees left leg legal legend legends legs lei leis lemon
lemons lemur lemurs lend lending lends length lengths lens lenses lent lentil lentils leopard
leopards less lessen lessened lessens lesson lessons lest let lethal lets letter letters letting
lettuce lettuces level leveled leveling levels lever levers levied levies levy levying liar liars
library lice lichen lichens lick licked licking licks lid lids lie lied lien liens lies lieu life
lift lifted lifting lifts light lighter lightest lighting lights like liked likely likes liking
lilac lilacs lilies lilt lilted lilting lilts lily limb limbs lime limes limit limited limiting
limits limo limos limp limped limper limpest limping limps line linear lined linen linens liner
liners lines linger lingered lingers lining link linked linking links lint lion lions lip lips
liquid lisp lisped lisping lisps list listed listen listened listens listing lists lit liter liters
lithe litre litres litter littered litters little live lived livelier lively liver livers lives
livid living lizard lizards llama llamas load loaded loading loads loaf loam loamy loan loaned
loaning loans loath loathe loathed loathes loathing loaves lob lobbed lobbies lobbing lobby lobe
lobes lobs lobster lobsters local locals locate located locates locating loch lock locked locker
lockers locket lockets locking locks locust locusts lode lodes lodge lodged lodges lodging loft
lofts lofty log logged logging logic logo logos logs loin loins loiter loitered loiters loll lolled
lolling lolls lone lonelier lonely loner loners long longed longer longest longing longs loo look
looked looking looks loom loomed looming looms loon loons loop looped looping loops loos loose
loosen loosened loosens looser loosest loot looted looting loots lop lope loped lopes loping lopped
lopping lops lord lords lore lorries lorry lose loser losers loses losing loss losses lost lot
lotion lotions lots lotus lotuses loud louder loudest loudly lounge lounged lounges lounging lout
louts love loved lovelier lovely lover lovers loves loving low lower lowered lowering lowers lowest
loyal lucid luck luckier luckiest lucky lug lugged lugging lugs lull lulled lulling lulls lumber
lumbered lumbers lump lumped lumping lumps lumpy lunar lunch lunched lunches lunching lung lunge
lunged lunges lunging lungs lurch lurched lurches lurching lure lured lures lurid luring lurk
lurked lurking lurks lush lusher lushest lust lute lutes luxury lying lynx lynxes lyre lyres lyric
lyrics mace maces machine machines macro mad madam madder maddest made madly mage mages magic magma
magnet magnets magpie magpies maid maids mail mailed mailing mails maim maimed maiming maims main
mainly mains maize major make maker makers makes making male males mall mallet mallets malls malt
malts mama mamas mammal mammals man manage managed manages managing mane manes mango mangos mania
manic manly manner manners manor manors mantle mantles manual many map maple maples mapped mapping
maps mar marble marbles march marched marches marching mare mares margin margins marine mark marked
marker markers market marketed markets marking marks maroon marred married marries marring marry
marrying mars marsh marshes mart marten martens marts marvel marveled marvels mash mashed mashes
mashing mask masked masking masks mason masons mass massed masses massing mast master mastered
masters masts mat match matched matches matching mate mated mates mating mats matter mattered
matters mature matured matures maturing maul mauled mauling mauls maw maws maybe mayor mayors maze
mazes mead meadow meadows meads meal meals mean meaner meanest meaning means meant measure measured
measures meat meats meaty medal medals meddle meddled meddles meddling media medic medics medium
mediums meek meeker meekest meet meeting meets mega meld melded melding melds mellow melodies
melody melon melons melt melted melting melts member members meme memes memo memories memory memos
men menace menaced menaces menacing mend mended mending mends mental mention mentions mentor
mentors menu menus meow meowed meowing meows mercies mercy mere merely merge merged merges merging
merit merited meriting merits merrier merriest merry mesa mesas mesh meshed meshes meshing mess
messed messes messier messiest messing messy met metal metals mete meted meteor meteors meter
meters metes method methods meting metre metres metro metros mew mewed mewing mews mica mice mid
middle middles midst might mighty migrate migrated migrates mild milder mildest mile miles milk
milked milking milks milky mill milled milling mills mime mimed mimes mimic miming mince minced
minces mincing mind minded minding minds mine mined miner mineral minerals miners mines mingle
mingled mingles mingling mini mining mink minks minnow minnows minor minors mint mints minty minus
minute minutes mire mired mires miring mirror mirrors mirth miser misers misery miss missed misses
missing mist misted mistier mistiest misting mists misty mite mites mitt mitten mittens mitts mix
mixed mixes mixing moan moaned moaning moans moat moats mob mobbed mobbing mobile mobs mocha mock
mocked mocking mocks mod modal mode model modeled modeling models modern modes modest modified
modifies modify mods moist moister moistest mold molded molding molds mole moles molt molted molten
molting molts mom moment moments moms money moneys monk monkey monkeys monks monster monsters month
months moo mood moods moody mooed mooing moon moons moor moored mooring moors moos moose moot mop
mope moped mopes moping mopped mopping mops moral morals more morning mornings morsel morsels
mortal mortar mortars mosaic mosaics moss mosses mossier mossiest mossy most mostly mote motel
motels motes moth mother mothers moths motif motifs motion motions motive motives motor motors
motto mottos mound mounds mount mountain mounted mounting mounts mourn mourned mourning mourns
mouse mousy mouth mouths move moved mover movers moves movie movies moving mow mowed mowing mows
much muck mucked mucking mucks mucky mud muddier muddiest muddy muffin muffins mug mugged mugging
mugs mulch mulched mulches mulching mule mules mull mulled mulling mulls mum mumble mumbled mumbles
mumbling mummies mummy mums munch munched munches munching mural murals murk murky murmur murmured
murmurs muscle muscles muse mused muses museum museums mush mushroom mushy music musing musk mussel
mussels must mustard mustards muster mustered musters musty mutate mutated mutates mutating mute
muted mutes muting mutt mutter muttered mutters mutts mutual myriad myself myth myths nab nabbed
nabbing nabs nadir nag nagged nagging nags nail nailed nailing nails naive naked name named names
naming nannies nanny nap nape napes napkin napkins napped napping naps narrow narrowed narrower
narrows nasal nastier nastiest nasty nation nations native natives natural nature natures naval
navies navy nay near nearby neared nearer nearest nearing nearly nears neat neater neatest neatly
neck necks nectar nectars need needed needing needle needles needs needy negate negated negates
negating neither neon nephew nephews nerd nerds nerve nerves nest nested nesting nestle nestled
nestles nestling nests net nets netted netting nettle nettles never new newer newest newly newt
newts next nib nibble nibbled nibbles nibbling nibs nice nicely nicer nicest niche niches nick
nicked nickel nickels nicking nicks niece nieces nifty nigh night nights nil nimble nine nines
ninety ninja ninjas ninth ninths nip nipped nipping nippy nips nit nits noble nobler noblest nobody
nod nodded nodding node nodes nods noise noises noisier noisiest noisy nomad nomads none noodle
noodles nook nooks noon noose nooses nope nor norm normal norms north nose noses nosy not notch
notched notches notching note noted notes nothing notice noticed notices noticing notified notifies
notify noting noun nouns nourish nova novas novel novels now nowhere nude nudge nudged nudges
nudging nugget nuggets numb numbed number numbered numbers numbing numbs nun nuns nurse nursed
nurses nursing nut nutmeg nuts nutty nuzzle nuzzled nuzzles nuzzling nylon nymph nymphs oaf oafs
oak oaken oaks oar oars oases oasis oat oath oaths oats obese obey obeyed obeying obeys object
objected objects oblige obliged obliges obliging oblong oboe oboes observe observed observes obtain
obtained obtains occupied occupies occupy occur ocean oceans ochre octet octets odd odder oddest
oddly odds ode odes odor odors off offend offended offends offer offered offering offers office
offices oft often ogle ogled ogles ogling ogre ogres ohm ohms oil oiled oilier oiliest oiling oils
oily okay okra okras old olden older oldest olive olives omega omen omens omit omits once one ones
onion onions online only onset onsets onto onus onyx ooh oops ooze oozed oozes oozing opal opals
opaque open opened opening openly opens opera operas oppose opposed opposes opposing opt opted
optic opting option options opts opus oral orange oranges orb orbit orbited orbiting orbits orbs
orc orca orcas orchard orchards orchid orchids orcs order ordered ordering orders ore ores organ
organs orient oriented orients origin origins oriole orioles ornate osprey ospreys other others
otter otters ouch ought ounce ounces our ours oust ousted ousting ousts out outdo outer outfit
outfits outing outlet outlets output outputs outs outside oval ovals ovate oven ovens over overt
owe owed owes owing owl owls own owned owner owners owning owns oxen oxide oxides oyster oysters
ozone pace paced paces pacing pack packed packet packets packing packs pact pacts pad padded
padding paddle paddled paddles paddling pads pagan page pages paid pail pails pain pained paining
pains paint painted painter painters painting paints pair paired pairing pairs pal palace palaces
pale paled paler pales palest paling palm palms pals paltry pamper pampered pampers pan panda
pandas pane panel panels panes pang pangs panic pans pansies pansy pant panted panther panthers
panting pantries pantry pants papa papas paper papered papering papers par parade paraded parades
parading parcel parcels pardon pardoned pardons pare pared parent parents pares paring park parka
parkas parked parking parks parrot parrots pars parse parsed parses parsing parsnip parsnips part
parted parties parting partly partner partners parts party pass passed passes passing past pasta
pastas paste pasted pastel pastels pastes pasting pastries pastry pasture pastures pasty pat patch
patched patches patching pate pates path paths patio patios patron patrons pats patted pattern
patterns patting pause paused pauses pausing pave paved paves paving paw pawed pawing pawn pawned
pawning pawns paws pay paying pays pea peace peach peaches peacock peacocks peak peaked peaking
peaks peal pealed pealing peals peanut peanuts pear pearl pearls pears peas peat peats pebble
pebbles pecan pecans peck pecked pecking pecks pedal pedaled pedaling pedals peddle peddled peddles
peddling peek peeked peeking peeks peel peeled peeling peels peep peeped peeping peeps peer peered
peering peers peg pegged pegging pegs pelican pelicans pellet pellets pelt pelted pelting pelts pen
penal pence pencil pencils penguin penguins penned pennies penning penny pens pent peonies peony
people pep pepper peppers per perch perched perches perching perfect perform performs perhaps peril
perils period periods perish perished perishes perk perked perking perks perky person persons pert
pesky pest pester pestered pesters pesto pestos pests pet petal petals pets petted petting petty
pew pews phase phases phone phoned phones phoning phony photo photos phrase phrases piano pianos
pick picked picking pickle pickles picks picky picnic picnics picture pictures pie piece pieces
pier pierce pierced pierces piercing piers pies piety pig pigeon pigeons piglet piglets pigs pike
pikes pile piled piles piling pill pillar pillars pillow pillows pills pilot piloted piloting
pilots pin pinch pinched pinches pinching pine pined pines ping pinged pinging pings pining pink
pinker pinkest pinned pinning pins pint pints pip pipe piped piper pipers pipes piping pipped
pipping pips pirate pirates pit pita pitas pitch pitched pitches pitching pith pithy pitied pities
pits pitted pitting pity pitying pivot pivoted pivoting pivots pixel pixels pixie pixies pizza
pizzas place placed places placid placing plaid plain plainer plainest plan plane planed planes
planet planets planing plank planks planned planning plans plant planted planter planters planting
plants plate plates platter platters play played player players playing plays plaza plazas plea
plead pleaded pleading pleads pleas please pleased pleases pleasing pleat pleated pleating pleats
pledge pledged pledges pledging plenty plied plies plod plodded plodding plods plop plopped
plopping plops plot plots plotted plotting plow plowed plowing plows ploy ploys pluck plucked
plucking plucks plug plugged plugging plugs plum plume plumes plump plumper plumpest plums plunge
plunged plunges plunging plural plus plush ply plying poach poached poaches poaching pocket pockets
pod pods poem poems poet poetic poetry poets point pointed pointer pointers pointing points poise
poised poises poising poison poisoned poisons poke poked pokes poking polar pole poles police
policed polices policing policy polish polished polishes polite polka poll polled pollen polling
polls polo pomp pond ponder pondered ponders ponds ponies pony poodle poodles pool pooled pooling
pools poor poorer poorest poorly pop pope popes poplar poplars popped poppies popping poppy pops
porch porches pore pored pores poring port portal portals porter porters ports pose posed poses
posh posing post posted poster posters posting posts pot potato potatoes potent potion potions pots
potted potter potters potting pouch pouches pounce pounced pounces pouncing pound pounded pounding
pounds pour poured pouring pours pout pouted pouting pouts powder powders power powered powering
powers praise praised praises praising pram prams prance pranced prances prancing prank pranked
pranking pranks prawn prawns pray prayed prayer prayers praying prays preach preached preaches
preen preened preening preens prefer prepare prepared prepares present presents press pressed
presses pressing pretend pretends prettier pretty prevent prevents prey preyed preying preys price
priced prices pricing prick pricked pricking pricks pride prides pried pries priest priests prim
prime primed primes priming prince princes print printed printer printers printing prints prior
prism prisms prison prisons private prize prizes pro probe probed probes probing problem problems
prod prodded prodding prods produce produced produces profit profited profits prom promise promised
promises prompt prompted prompts proms prone prong prongs proof proofs prop proper propped propping
props pros prose protect protects proud prouder proudest prove proved proven proves provide
provided provides proving prow prowl prowled prowling prowls prows proxies proxy prune pruned
prunes pruning pry prying psalm psalms pub public pubs puck pucks puddle puddles puff puffed puffin
puffing puffins puffs puffy pug pugs pull pulled pulling pulls pulp pulped pulping pulps pulse
pulsed pulses pulsing puma pumas pump pumped pumping pumpkin pumpkins pumps pun punch punched
punches punching punish punished punishes puns punt punted punting punts puny pup pupa pupae pupil
pupils puppet puppets puppies puppy pups pure purer purest purge purged purges purging purple purr
purred purring purrs purse purses pursue pursued pursues pursuing pus push pushed pushes pushing
put puts putting putty puzzle puzzled puzzles puzzling pylon pylons pyre pyres quack quacked
quacking quacks quad quail quails quaint quake quaked quakes quaking quarry quart quarts quartz
quay quays queen queens quell quelled quelling quells quench quenched quenches queried queries
query querying quest quests queue queued queues queuing quick quicker quickest quickly quiet
quieter quietest quietly quill quills quilt quilts quip quirk quirks quit quite quits quitting
quiver quivered quivers quiz quota quotas quote quoted quotes quoting rabbit rabbits rabid raccoon
raccoons race raced racer racers races racing rack racked racket rackets racking racks radar radars
radial radii radio radios radish radishes radius raft rafter rafters rafts rag rage raged rages
ragged raging rags raid raided raiding raids rail rails rain rainbow rainbows raindrop rained
rainier rainiest raining rains rainy raise raised raises raisin raising raisins rake raked rakes
raking rallied rallies rally rallying ram ramble rambled rambles rambling rammed ramming ramp ramps
rams ranch ranched ranches ranching random rang range ranged ranger rangers ranges ranging rank
ranked ranking ranks rant ranted ranting rants rap rapid rapidly rapped rapping raps rapt rare
rarely rarer rarest rascal rascals rash rashes rasp rasped rasping rasps rat rate rated rater
raters rates rather rating ratio rats rattle rattled rattles rattling ratty rave raved raven ravens
raves ravine ravines raving raw rawer rawest ray rays raze razed razes razing reach reached reaches
reaching react reacted reacting reacts read reader readers reading reads ready real really realm
realms ream reams reap reaped reaping reaps rear reared rearing rears reason reasoned reasons rebel
rebels recall recalled recalls recede receded recedes receding receive received receives recent
recess recipe recipes recite recited recites reciting reckon reckoned reckons record recorded
records recover recovers recur red redder reddest redeem redeemed redeems redo reduce reduced
reduces reducing reed reeds reedy reef reefs reek reeked reeking reeks reel reeled reeling reels
ref refer refers refill refilled refills refine refined refines refining reflect reflects reform
reformed reforms refs refuge refund refunded refunds refuse refused refuses refusing regain
regained regains regal regard regarded regards region regions regret regular reheat reheated
reheats reign reigned reigning reigns rein reins reject rejected rejects relate related relates
relating relax relaxed relaxes relaxing relay relayed relaying relays release released releases
relent relented relents relic relics relied relief relies relish relished relishes reload reloaded
reloads rely relying remain remained remains remark remarked remarks remedy remind reminded reminds
remit remote remove removed removes removing renal rename renamed renames renaming rend render
rendered renders rending rends renew renewed renewing renews rent rental rented renting rents
reopen reopened reopens rep repair repaired repairs repay repaying repays repeal repealed repeals
repeat repeated repeats repent repented repents replace replaced replaces replay replayed replays
replied replies reply replying report reported reports reps reptile reptiles request requests rerun
rescue rescued rescues rescuing resent resented resents reserve reserved reserves reset resets
reside resided resides residing resign resigned resigns resin resins resist resisted resists resort
resorted resorts respect respects respond responds rest restart restarts rested resting restore
restored restores rests result resulted results resume resumed resumes resuming retail retailed
retails retain retained retains retina retinas retire retired retires retiring retort retorted
retorts retreat retreats retro retry return returned returns reuse reused reuses reusing rev reveal
revealed reveals revere revered reveres revering reverse reversed reverses revert reverted reverts
review reviewed reviews revise revised revises revising revive revived revives reviving revs revved
revving reward rewarded rewards rhino rhinos rhyme rhymed rhymes rhyming rhythm rib ribbon ribbons
ribs rice rich richer richest rid ridding riddle riddles ride rider riders rides ridge ridges
riding rids rife rifle rifles rift rifts rig rigged rigging rigid rigs rile riled riles riling rill
rills rim rime rims rind rinds ring ringing rings rink rinks rinse rinsed rinses rinsing riot
rioted rioting riots rip ripe ripen ripened ripening ripens riper ripest ripped ripping ripple
rippled ripples rippling rips rise risen riser risers rises rising risk risked risking risks risky
rite rites ritual rival rivals river rivers road roads roam roamed roaming roams roan roar roared
roaring roars roast roasted roasting roasts rob robbed robbing robe robes robin robins robot robots
robs robust rock rocked rocket rockets rockier rockiest rocking rocks rocky rod rode rodent rodents
rodeo rodeos rods roe roes rogue rogues role roles roll rolled roller rollers rolling rolls romp
romped romping romps roof roofs rook rooks room rooms roomy roost roosted rooster roosters roosting
roosts root rooted rooting roots rope roped ropes roping rose roses rosier rosiest roster rosters
rosy rot rotate rotated rotates rotating rote rotor rotors rots rotted rotten rotting rouge rough
rougher roughest round rounded rounder roundest rounding rounds rouse roused rouses rousing rout
route routed routes routing routs rove roved rover rovers roves roving row rowdy rowed rowing rows
royal rub rubbed rubber rubbers rubbing rubies rubs ruby ruddy rude ruder rudest rue rued rug rugby
rugged rugs ruin ruined ruining ruins rule ruled ruler rulers rules ruling rum rumble rumbled
rumbles rumbling rumor rump rumps rums run rune runes rung rungs runner runners running runny runs
runt runts rural ruse ruses rush rushed rushes rushing rust rusted rustic rustier rustiest rusting
rustle rustled rustles rustling rusts rusty rut ruts rye ryes saber sabers sable sac sack sacked
sacking sacks sacred sacs sad sadder saddest saddle saddles sadly safari safaris safe safely safer
safest safety sag saga sagas sage sages sagged sagging sags said sail sailed sailing sailor sailors
sails saint saints salad salads sale sales saline salmon salmons salon salons salsa salsas salt
salted saltier saltiest salting salts salty salute saluted salutes saluting sample sampled samples
sampling sand sandal sandals sanded sandier sandiest sanding sands sandy sane saner sanest sang
sanity sank sans sap sapling saplings sapped sapping saps sardine sardines sari saris sash sashes
sassy sat sate sated sates satin sating satins sauce saucer saucers sauces sauna saunas savage save
saved saves saving savior saviors savor savored savoring savors saw sawed sawing sawn saws sax say
saying says scab scabs scald scalded scalding scalds scale scaled scales scaling scalp scalps scam
scammed scamming scams scan scanned scanning scans scant scar scarce scare scared scares scarf
scarfs scarier scariest scaring scarlet scarred scarring scars scary scatter scatters scene scenes
scenic scent scented scenting scents scheme schemed schemes scheming school schools science scion
scoff scoffed scoffing scoffs scold scolded scolding scolds scone scones scoop scooped scooping
scoops scoot scooted scooting scoots scope scopes scorch scorched scorches score scored scores
scoring scorn scorned scorning scorns scour scoured scouring scours scout scouted scouting scouts
scowl scowled scowling scowls scrap scrape scraped scrapes scraping scrapped scraps scratch scream
screamed screams screen screened screens screw screwed screwing screws scroll scrolled scrolls
scrub scrubbed scrubs scuff scuffed scuffing scuffs scum scuttle scuttled scuttles sea seal sealed
sealing seals seam seams sear search searched searches seared searing sears seas seaside season
seasons seat seated seating seats sec second seconds secret secrets secs sect section sections
sector sectors sects secure secured secures securing sedan sedans sedge sedges see seed seeded
seeding seedling seeds seedy seeing seek seeking seeks seem seemed seeming seems seen seep seeped
seeping seeps seer seers sees seethe seethed seethes seething seize seized seizes seizing seldom
select selected selects self sell selling sells selves semi senate senates senator senators send
sending sends senile senior seniors sense sensed senses sensing sensor sensors sent sepia sequel
sequels serene serf serfs serial series serious serpent serpents serum serums serve served server
servers serves serving sesame set sets setting settle settled settles settling setup seven sever
several severe severed severing severs sew sewed sewer sewers sewing sewn sews sex shack shacks
shade shaded shades shadier shadiest shading shadow shadowed shadows shady shaft shafts shake
shaken shakes shaking shaky shale shales shall sham shame shamed shames shaming shape shaped shapes
shaping shard shards share shared shares sharing shark sharks sharp sharper sharpest shatter
shatters shave shaved shaves shaving shawl shawls she sheaf shear sheared shearing shears shed
shedding sheds sheen sheep sheer sheet sheets shelf shell shells shelter shelters shelves shield
shielded shields shier shiest shift shifted shifting shifts shimmer shimmers shin shine shined
shines shinier shiniest shining shins shiny ship shipped shipping ships shire shires shirk shirked
shirking shirks shirt shirts shiver shivered shivers shoal shoals shock shocked shocking shocks
shod shoe shoeing shoes shone shoo shook shoot shooting shoots shop shopped shopping shops shore
shores shorn short shorter shortest shot shots should shout shouted shouting shouts shove shoved
shovel shoveled shovels shoves shoving show showed shower showered showers showing shown shows
shrank shred shredded shreds shrew shrewd shrews shriek shrieked shrieks shrill shrimp shrimps
shrine shrines shrink shrinks shrub shrubs shrug shrugged shrugs shrunk shuffle shuffled shuffles
shun shunned shunning shuns shut shuts shutting shy shyly sick sicker sickest side sided sides
siding siege sieges sieve sift sifted sifting sifts sigh sighed sighing sighs sight sighted
sighting sights sign signal signaled signals signed signing signs silence silent silk silken
silkier silkiest silks silky sill sillier silliest sills silly silo silos silt silver similar
simmer simmered simmers simple simpler simplest simply sin since sinew sinews sing singer singers
singing single sings sink sinking sinks sinned sinning sins sip sipped sipping sips sir sire siren
sirens sires sirs sis sister sisters sit sitar sitars site sites sits sitting six sixth sixths
sixty size sized sizes sizing sizzle sizzled sizzles sizzling skate skated skater skaters skates
skating sketch sketched sketches skew skewed skewing skews ski skid skidded skidding skids skied
skier skies skiing skill skills skim skimmed skimming skims skin skinned skinning skinny skins skip
skipped skipping skips skirt skirts skis skit skits skull skulls skunk skunks sky slab slabs slack
slain slam slammed slamming slams slang slant slanted slanting slants slap slapped slapping slaps
slash slashed slashes slashing slat slate slates slats slay slaying slays sled sleds sleek sleeker
sleekest sleep sleepier sleeping sleeps sleepy sleet sleeve sleeves sleigh sleighs slender slept
slew slice sliced slices slicing slick slicker slickest slid slide slides sliding slier sliest
slight slim slime slimmer slimmest slimy sling slinging slings slink slinking slinks slip slipped
slipping slips slit slither slithers slits slitting slob sloe sloes slog slogan slogans slogged
slogging slogs slop slope sloped slopes sloping slopped slopping slops slosh sloshed sloshes
sloshing slot sloth sloths slots slotted slotting slow slowed slower slowest slowing slowly slows
slug slugs slum slump slumped slumping slumps slums slung slur slurp slurped slurping slurps
slurred slurring slurs slush sly smack smacked smacking smacks small smaller smallest smart smarted
smarter smartest smarting smarts smash smashed smashes smashing smear smeared smearing smears smell
smelled smelling smells smelly smelt smile smiled smiles smiling smirk smirked smirking smirks
smock smog smoke smoked smokes smoking smoky smooth smoother smudge smudged smudges smudging smug
smugger smuggest snack snacks snag snagged snagging snags snail snails snake snakes snap snapped
snapping snaps snare snared snares snaring snarl snarled snarling snarls snatch snatched snatches
sneak sneaked sneaking sneaks sneaky sneer sneered sneering sneers sneeze sneezed sneezes sneezing
snide sniff sniffed sniffing sniffs snip snipe sniped snipes sniping snipped snipping snips snob
snobs snoop snooped snooping snoops snooze snoozed snoozes snoozing snore snored snores snoring
snort snorted snorting snorts snout snow snowed snowier snowiest snowing snows snowy snub snubbed
snubbing snubs snug snugger snuggest soak soaked soaking soaks soap soaped soaping soaps soapy soar
soared soaring soars sob sobbed sobbing sober sobs soccer social sock socket sockets socks sod soda
sodas sods sofa sofas soft soften softened softens softer softest softly soggy soil soiled soiling
soils solar sold soldier soldiers sole solemn soles solid solids solo solos solve solved solves
solving some someone son sonar sonars song songs sonic sonnet sonnets sons soon sooner soonest soot
soothe soothed soothes soothing sooty sop sopped sopping sops sorbet sore sorer sorest sorrel
sorrow sorry sort sorted sorting sorts sought soul souls sound sounded sounding sounds soup soups
sour source sources sourer sourest south sow sowed sowing sown sows soy spa space spaced spaces
spacing spade spades spam span spanned spanning spans spar spare spared spares sparing spark
sparked sparking sparkle sparkled sparkles sparks sparred sparring sparrow sparrows spars sparse
spas spasm spasms spat spawn spawned spawning spawns speak speaking speaks spear spears special
speck specks sped speech speed speeding speeds speedy spell spelled spelling spells spelt spend
spending spends spent spew spewed spewing spews sphere spheres spice spiced spices spicier spiciest
spicing spicy spider spiders spied spies spike spiked spikes spiking spiky spill spilled spilling
spills spilt spin spinal spine spines spinning spins spiny spiral spiraled spirals spire spires
spirit spirits spit spite spits spitting splash splashed splashes splice spliced splices splicing
split splits spoil spoiled spoiling spoils spoke spoken sponge sponged sponges sponging spooky
spool spools spoon spooned spooning spoons spore spores sport sports spot spots spotted spotting
spouse spouses spout spouted spouting spouts sprain sprained sprains sprang sprawl sprawled sprawls
spray sprayed spraying sprays spread spreads sprig sprigs spring springs sprint sprinted sprints
sprite sprites sprout sprouted sprouts spruce spruces sprung spry spud spuds spun spur spurn
spurned spurning spurns spurred spurring spurs spurt spurted spurting spurts spy spying squad
squads square squared squares squaring squash squashed squashes squat squats squatted squeak
squeaked squeaks squeal squealed squeals squeeze squeezed squeezes squid squids squint squinted
squints squirm squirmed squirms squirrel stab stabbed stabbing stable stabs stack stacked stacking
stacks staff staffed staffing staffs stag stage staged stages staging stags staid stain stained
staining stains stair stairs stake stakes stale staler stalest stalk stalked stalking stalks stall
stalled stalling stalls stamp stamped stamping stamps stand standing stands stank star stare stared
stares staring stark starker starkest starred starring stars start started starting starts starve
starved starves starving stash stashed stashes stashing state stated states static stating station
stations statue statues status stay stayed staying stays stead steadier steady steak steaks steal
stealing steals steam steamed steaming steams steed steeds steep steeped steeper steepest steeping
steeps steer steered steering steers stem stemmed stemming stems step stepped stepping steps stereo
stern sterner sternest stew stewed stewing stews stick stickier sticking sticks sticky sties stiff
stiffer stiffest stifle stifled stifles stifling stile stiles still stiller stillest stilt stilts
sting stinging stings stink stinking stinks stir stirred stirring stirs stitch stitched stitches
stoat stoats stock stocked stocking stocks stoic stoke stoked stokes stoking stole stolen stomp
stomped stomping stomps stone stones stonier stoniest stony stood stool stools stoop stooped
stooping stoops stop stopped stopping stops store stored stores stories storing stork storks storm
stormed storming storms stormy story stout stouter stoutest stove stoves stow stowed stowing stows
strain strained strains strand stranded strands strange strap strapped straps straw straws stray
strayed straying strays streak streaked streaks stream streamed streams street streets stress
stressed stresses stretch strict stricter stride strides striding strife strike strikes striking
string strings strip stripe stripes stripped strips strive strives striving strode stroke stroked
strokes stroking stroll strolled strolls strong stronger struck strum strummed strums strung strut
struts strutted stub stubbed stubbing stubs stuck stud student students studied studies studio
studios studs study studying stuff stuffed stuffing stuffs stumble stumbled stumbles stump stumped
stumping stumps stun stung stunned stunning stuns stunt stunted stunting stunts sturdier sturdy sty
style styled styles styling suave sub submit subs subtle subway subways succeed succeeds such suck
sucked sucking sucks sudden suds sue sued suede sues suet suffer suffered suffers sugar sugars
suggest suggests suing suit suite suited suites suiting suitor suitors suits sulk sulked sulking
sulks sulky sullen sum summed summer summers summing summit summits summon summoned summons sums
sun sundae sung sunk sunlight sunlit sunned sunnier sunniest sunning sunny sunrise sunrises suns
sunset sunsets sunshine sup super superb supped supper suppers supping supplied supplies supply
support supports suppose supposed supposes sups sure surely surer surest surf surface surfed
surfing surfs surge surged surges surging surly survey surveyed surveys survive survived survives
sushi swab swabbed swabbing swabs swam swamp swamps swan swans swap swapped swapping swaps swarm
swarmed swarming swarms swat swats swatted swatting sway swayed swaying sways swear swearing swears
sweat sweating sweats sweep sweeping sweeps sweet sweeter sweetest swell swelled swelling swells
swept swerve swerved swerves swerving swift swifter swiftest swim swimming swims swine swing
swinging swings swipe swiped swipes swiping swirl swirled swirling swirls swish swished swishes
swishing switch switched switches swoon swooned swooning swoons swoop swooped swooping swoops sword
swords swore sworn swum swung symbol symbols syrup syrups system systems tab tabby table tables
tablet tablets taboo tabs tacit tack tacked tacking tackle tackled tackles tackling tacks tacky
taco tacos tact tad tads tag tagged tagging tags tail tailed tailing tailor tailored tailors tails
taint tainted tainting taints take taken taker takes taking talc tale talent talents tales talk
talked talking talks tall taller tallest tallied tallies tally tallying talon talons tame tamed
tamer tames tamest taming tamp tamped tamper tampered tampers tamping tamps tan tang tangle tangled
tangles tangling tango tangs tangy tank tanks tanned tanning tans tap tape taped taper tapers tapes
taping tapir tapirs tapped tapping taps tar tardy target targeted targets tarn tarns tarp tarps
tarred tarring tars tart tartan tarter tartest task tasks taste tasted tastes tastier tastiest
tasting tasty taunt taunted taunting taunts taut tawny tax taxed taxes taxi taxied taxiing taxing
taxis tea teach teacher teachers teaches teaching teal teals team teamed teaming teams teapot
teapots tear tearing tears teary teas tease teased teases teasing tech tee teem teemed teeming
teems teen teens teeny tees teeth tell telling tells temper tempers temple temples tempo tempos
tempt tempted tempting tempts ten tenant tenants tend tended tender tending tendon tendons tends
tenet tenets tennis tenor tenors tens tense tensed tenser tenses tensest tensing tent tenth tenths
tents tepid term termite termites terms tern terns terrace terraces terrain terror terrors terse
terser tersest test tested testing tests tether tethered tethers text texted texting texts than
thank thanked thanking thanks that thaw thawed thawing thaws the thee theft thefts their theirs
them theme themes then theories theory there these they thick thicker thickest thicket thickets
thief thieves thigh thighs thin thing things think thinking thinks thinned thinner thinnest
thinning thins third thirds thirst thirty this thistle thistles thorn thorns thorny those thou
though thought thrash thrashed thrashes thread threaded threads three threes threw thrice thrill
thrilled thrills thrive thrived thrives thriving throat throats throb throbbed throbs throne
thrones through throw throwing thrown throws thrush thrushes thrust thrusts thud thudded thudding
thuds thumb thumbed thumbing thumbs thump thumped thumping thumps thunder thunders thus thy thyme
tiara tiaras tic tick ticked ticket tickets ticking tickle tickled tickles tickling ticks tics
tidal tide tides tidied tidier tidies tidiest tidy tidying tie tied tier tiers ties tiger tigers
tight tighter tightest tile tiled tiles tiling till tilled tilling tills tilt tilted tilting tilts
timber timbers time timed timely timer timers times timid timing tin tine tines tinge tinged tinges
tinging tingle tingled tingles tingling tinier tiniest tinker tinkered tinkers tinny tins tinsel
tint tinted tinting tints tiny tip tipped tipping tips tipsy tiptoe tiptoed tiptoes tire tired
tires tiring tissue title titles toad toads toast toasted toaster toasters toasting toasts today
toddle toddled toddles toddling toe toes toffee toffees tofu toga togas together toil toiled toilet
toilets toiling toils token tokens told toll tolls tom tomato tomatoes tomb tombs tome tomes toms
ton tonal tone toned tones tongue tongues tonic tonics tonight toning tons too took tool tools toot
tooted tooth tooting toots top topic topics topped topping topple toppled topples toppling tops tor
torch torches tore torn tors torso torsos toss tossed tosses tossing tot total totaled totaling
totals tote toted totem totems totes toting tots totter tottered totters touch touched touches
touching tough tougher toughest tour toured touring tours tout touted touting touts tow toward
towed towel towels tower towers towing town towns tows toxic toxin toxins toy toyed toying toys
trace traced traces tracing track tracked tracking tracks tract tractor tractors tracts trade
traded trader traders trades trading tragic trail trailed trailing trails train trained trainer
trainers training trains trait traits tram tramp tramped tramping trample trampled tramples tramps
trams trap trapped trapping traps trash travel traveled travels trawl trawled trawling trawls tray
trays tread treading treads treasure treat treated treaties treating treats treaty tree trees trek
trekked trekking treks tremble trembled trembles trend trends triad triads trial trials tribal
tribe tribes trick tricked tricking trickle trickled trickles tricks tricky tried tries trill
trilled trilling trills trim trimmed trimmer trimmest trimming trims trio trios trip triple tripped
tripping trips trite trod troll trolls troop troops trophies trophy tropical trot trots trotted
trotting trouble troubled troubles trout trouts trove trowel trowels truce truces truck trucks
trudge trudged trudges trudging true truer truest truly trumpet trumpets trunk trunks trust trusted
trusting trusts truth truths try trying tsar tsars tub tuba tubas tube tuber tubers tubes tubs tuck
tucked tucking tucks tuft tufts tug tugged tugging tugs tulip tulips tumble tumbled tumbles
tumbling tummies tummy tun tuna tunas tundra tune tuned tuner tuners tunes tunic tunics tuning
tunnel tunneled tunnels tuns turf turkey turkeys turn turned turning turnip turnips turns turret
turrets turtle turtles tusk tusks tutor tutored tutoring tutors tux tuxes twang tweak tweaked
tweaking tweaks tweed tweet tweeted tweeting tweets twelve twenty twice twig twigs twin twine
twined twines twining twinkle twinkled twinkles twins twirl twirled twirling twirls twist twisted
twisting twists twit twitch twitched twitches two twos tying type typed types typing tyre tyres
udder udders ugh uglier ugliest ugly ulcer ulcers ultra umber unable uncle uncles uncut under undid
undo undone undue uneasy uneven unfair unfit unfold unfolded unfolds unified unifies unify unifying
union unions unique unit unite united unites uniting units unjust unkind unknown unless unlike
unlit unload unloaded unloads unlock unlocked unlocks unmet unpack unpacked unpacks unreal unrest
unripe unroll unrolled unrolls unsafe unseen unset untidy untie untied unties until unto untold
untrue untying unused unveil unveiled unveils unwell unwise unzip update updated updates updating
uphill uphold upholds upon upper uproot uprooted uproots ups upset upsets upward urban urge urged
urgent urges urging urn urns usage use used useful user users uses usher ushered ushering ushers
using usual utmost utter uttered uttering utters vacant vague vaguer vaguest vain vainer vainest
vale vales valet valets valid valley valleys valor value valued values valuing valve valves van
vane vanes vanish vanished vanishes vanity vans vapor vapors varied varies various vary varying
vase vases vast vaster vastest vat vats vault vaulted vaulting vaults veal veer veered veering
veers vegan veil veils vein veins velvet vendor vendors venom vent vented venting vents venture
ventured ventures venue venues verb verbal verbs verge verged verges verging verified verifies
verify verse verses versus very vessel vessels vest vests vet veto vetoed vetoes vets vex vexed
vexes vexing via viable vial vials vibe vibes vice vices victim victims video videos vie vied vies
view viewed viewer viewers viewing views vigil vigor vile viler vilest villa village villages
villas vim vine vines vinyl viola violas violet violets violin violins viper vipers viral virtue
virus viruses visa visas vision visions visit visited visitor visitors visits visor visors vista
vistas visual vital vivid vixen vixens vocal vodka vogue voice voiced voices voicing void voided
voiding voids volcano vole voles volt volts volume volumes vote voted voter voters votes voting
vouch vouched vouches vouching vow vowed vowel vowels vowing vows voyage voyages vying wack wacky
wad waddle waddled waddles waddling wade waded wades wading wads wafer wafers waffle waffles waft
wafted wafting wafts wag wage waged wager wagered wagering wagers wages wagged wagging waging wagon
wagons wags waif waifs wail wailed wailing wails waist waists wait waited waiter waiters waiting
waits waive waived waives waiving wake waken wakened wakening wakens wakes waking walk walked
walker walkers walking walks wall wallet wallets wallow wallowed wallows walls walnut walnuts
walrus walruses waltz waltzed waltzes waltzing wan wand wander wandered wanders wands wane waned
wanes waning want wanted wanting wants war ward warden wardens wards ware wares warier wariest warm
warmed warmer warmest warming warmly warms warmth warn warned warning warns warp warped warping
warps warren warrens wars wart warts wary was wash washed washes washing wasp wasps waste wasted
wastes wasting watch watched watches watching water watered watering waters watery watt watts wave
waved waver wavered wavering wavers waves wavier waviest waving wavy wax waxed waxes waxing way
ways weak weaken weakened weakens weaker weakest wealth wean weaned weaning weans weapon weapons
wear wearier weariest wearing wears weary weasel weasels weather weathers weave weaver weavers
weaves weaving web webs wed wedded wedding wedge wedged wedges wedging weds wee weed weeded weeding
weeds weedy week weekly weeks weep weeping weeps weevil weevils weigh weighed weighing weighs
weight weights weir weird weirder weirdest weirs welcome welcomed welcomes weld welded welding
welds well wells went wept were west western wet wets wetted wetter wettest wetting whack whacked
whacking whacks whale whales wharf wharfs what wheat wheats wheel wheeled wheeling wheels when
where whet whether whey which whiff while whim whims whine whined whines whining whip whipped
whipping whips whir whirl whirled whirling whirls whirred whirring whirs whisk whisked whisking
whisks whisper whispers whistle whistled whistles white whiten whitened whitens whiter whitest whiz
who whoa whole wholly whom whose why wick wicked wicks wide widely widen widened widening widens
wider widest widow widows width widths wield wielded wielding wields wife wig wiggle wiggled
wiggles wiggling wigs wild wilder wildest wildly wilier wiliest will willed willing willow willows
wills wilt wilted wilting wilts wily win wince winced winces wincing wind windier windiest winding
window windows winds windy wine wines wing wings wink winked winking winks winner winners winning
wins winter winters wintry wipe wiped wipes wiping wire wired wires wiring wiry wisdom wise wisely
wiser wisest wish wished wishes wishing wisp wisps wispy wit witch witches with wither withered
withers within without wits wittier wittiest witty wives wizard wizards wobble wobbled wobbles
wobbling woe woes wok woke woken woks wolf wolves woman womb wombat wombats wombs women won wonder
wondered wonders woo wood wooden woods woody wooed woof wooing wool woolly wools woos word words
wordy wore work worked worker workers working works world worlds worm worms worn worried worries
worry worrying worse worsen worsened worsens worst worth worthy would wound wounded wounding wounds
wove woven wow wowed wowing wows wrap wrapped wrapping wraps wrath wreath wreck wrecked wrecking
wrecks wren wrench wrenched wrenches wrens wrestle wrestled wrestles wriggle wriggled wriggles
wring wringing wrings wrist wrists write writer writers writes writing wrong wrote wrung wry yacht
yachts yak yaks yam yams yank yanked yanking yanks yap yapped yapping yaps yard yards yarn yarns
yawn yawned yawning yawns yea yeah year yearly yearn yearned yearning yearns years yeast yeasts
yell yelled yelling yellow yells yelp yelped yelping yelps yen yep yes yet yeti yetis yew yews
yield yielded yielding yields yip yipped yipping yips yodel yodeled yodeling yodels yoga yogurt
yoke yoked yokes yoking yolk yolks yon yonder yore you young younger youngest your yours youth
youths yule yum yummy yurt yurts zanier zaniest zany zap zapped zapping zaps zeal zebra zebras zed
zen zenith zero zeros zest zests zigzag zinc zing zip zipped zipper zippers zipping zips zone zones
zoo zoom zoomed zooming zooms zoos
