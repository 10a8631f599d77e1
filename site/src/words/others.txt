aback abet aboard about above abroad absent absurd abyss acrid across action actions active actual
acute adept admit admits ado adobe adrift ads advice aerial afar affair afloat afoot afraid aft
after again against agate agency agenda agile aglow ago agog agony aha ahead ahoy ajar akin alas
alga algae alias alike alive all almost alms aloft alone along aloof aloud alpha already also
always amazing amber amen amid amiss amoeba among ample ancient and anew annual anon another anti
any anyhow anyone anyway apart apt aqua arcade arctic ardent are arid arose around arty ashen
ashore aside askew asleep astray astute ate atomic atop audio audit avid aware away awful awoke
awry axial axis aye azure bacon bad bade badly baggy bah balmy balsa banal barely barley barren
basic basis beady beaten beauty because bedtime beef been before began begin begins begun behalf
behind beige being beings belief below beneath bent beside best beta better between bevy beyond
bile bilge binary birth bison bit bitten bitter blank blanks bleach bled blew blind blinds bliss
blond blonde blood blown bogus bony boo born borne bossy botany both bought bounty bran brash brass
brawn bread breads bred breezy briar brie brine brink briny broke broken bronze brutal built bulk
bulky bully burly burnt bushy but bye cacao cache cacti cactus calves came can canned cannot canny
cans carbon careful casual cattle caught celery cement central centre certain chaos chess chewy
chic child chilly chose chosen citrus civic civil clad cleft clothes clumsy clung common control
cosmic cosmos costly could coup crafty craze creamy creepy crept cress crisis crux cubic curry curt
custom cyan daft dainty dais dank data daylight dead deadly dealt dearly death debit debris debut
decent decor deer defer deluge demi denim dental depth deter dew dewy did diesel dirge dirt dismal
distant ditto ditty divine docile doer does doing dolly done dour downy drab drank drawn dreamt
dreamy dreary dregs drew drier driven drove drowsy drunk dual duh duly dummy during dusk dusky
dwelt each eager earthy easily east eastern eaten eaves ebony echo echoed echoes edible eerie
eighty either eke eldest elegy eleven elf else elves emerald emit emits encore endless energy
enough entire entity epoch equip espy eternal ethos even evening evens ever every evil evils exact
example excel except excess exotic expel fairly fallen false fame famine famous fatal fatty favor
fed feeble feet feline fell felt fennel feral fertile feta fetid fez fiery fifty filth final finals
finite firmly first fishy fizzy flair flaky flax fled flesh flew flint flora floral flown flu
fluent fluffy flung flux foamy focal foliage folly foot for forbid fore forever forgave forget
forgot formal former forte forth forty forward fourth foxy frail frank freak freedom freely frill
fro from frond fronds frosty froth froze frozen frugal fudge fully fun fungal fungi fungus funky
furry fussy fuzz gall gamma garb garlic gas gases gaudy gaunt gauze gave gay gee geese general
gently giddy gifted girth gist given gladly glee glib global gloom gloomy glossy glum glut goes
going gold golden gone goo good goods gooey goofy goose gory gosh got gotten grassy gravel greasy
greedy grew grief grime grimy grown growth gruel gruff grumpy guile guilt guilty guise gummy gusto
gusty had hale half hardly has haste hath have having havoc haze hazel heady health healthy heard
hearth hearty hefty height held hello hemp hence her herbal here heroes heroic hers herself hew
hewn hey hiatus hid hidden highly hilly hilt him himself his history hollow honest hooves how
however huh humane humid humus hung hunger icing iffy ilk ill ills inane incur indeed indigo indoor
inept inert infer injury inky innate inner insane instead intact intent into irate ire itchy its
itself ivory jagged jazz jerky joyful judo jumbo jumpy junior just jute karma kept khaki kin kindly
kitty knelt knew knife knives known lacy laden laid lain lanky lard larva larvae lately latent
latter lava lavish lawful lax leaf leaky leant leapt least led left legal lent less lest lethal
lice lieu life likely linear lint liquid lit lithe little lives livid loaf loam loamy loath loaves
local locals loch lofty logic lone lore lost loudly loyal lucid luck lumpy lunar lurid lust luxury
macro madam made madly magic magma main mainly mains maize major man mania manic manly manual many
marine maroon maybe meant meaty media mega mellow men mental mere merely met mica mice mid midst
might mighty milky mimic mini minty minus mirth misery mobile mocha modal modern modest molten
moody moose moot more mortal most mostly mouse mousy much mucky murk murky mush mushy music musk
must musty mutual myriad myself nadir naive naked nasal natural naval nay nearby nearly neatly
nectar needy neither neon never newly next nicely nifty nigh nil nimble ninety nippy nobody none
noon nope nor normal north nosy not nothing now nowhere nude nutmeg nutty nylon oaken oases oasis
obese oblong occur ochre oddly odds off oft often okay olden omega omit omits once online only onto
onus onyx ooh oops opaque openly optic opus oral ornate other others ouch ought our ours out outdo
outer outing outs outside ovate over overt oxen ozone pagan paid paltry panic partly past pasty
peace penal pence pent people pep per perfect perhaps perky pert pesky petty phony picky piety pith
pithy placid plaid plenty plural plus plush poetic poetry polar policy polite polka pollen polo
pomp poorly posh potato potatoes potent prefer prim prior private prone proper prose proven public
puffy puny pupa pupae purple pus putty quad quaint quarry quartz quickly quietly quip quite quiz
rabid radial radii radius ragged random rang rapid rapidly rapt rarely rather ratio ratty ready
real really realm recent recess recur redo reedy refer refers refuge regal regret regular relief
remedy remit remote renal rental rerun reset resets retro retry rhythm rice rife rigid rime risen
risky ritual roan robust rode roomy rote rotten rouge rowdy royal ruddy rue rued rugby rugged rumor
runny rural rustic sable sacred sadly safely safety said saline salty sand sang sanity sank sans
sassy sat savage sawn sax scant scarce scarlet scenic science scion scum seaside second seconds
seedy seen seer seers seldom self selves semi senile sent sepia serene serial series serious sesame
setup seven several severe sewn sex shaken shaky shall sham she sheaf sheen sheep sheer shelf
shelves shod shone shoo shook shorn shot shots should shown shrank shrewd shrill shrunk shyly sieve
silence silent silk silken silks silt silver similar simply since single sis six sixty skier skill
skills skinny slack slain slang sled sleds sleet slender slept slew slid slight slime slimy slob
slowly slung slush smelly smelt smock smog smoky sneaky snide snout soapy sober soccer social
softly soggy solar sold solemn solid solids solo solos some someone sonic soot sooty sorbet sorrel
sorrow sorry sought south sown soy spam sparse spat special sped speech speedy spelt spent spiky
spilt spinal spiny spite spoke spoken spooky sprang sprung spry spun stable staid stank static
status stead stereo stoic stole stolen stood stork storks stormy strange strife strode struck
strung stuck stung suave submit subtle such sudden suds suede suet sulky sullen sundae sung sunk
sunlight sunlit sunshine super superb surely surface surly sushi swam swept swine swore sworn swum
swung tabby taboo tacit tacky tact taken taker talc tango tangy tardy tartan taut tawny teary tech
teeny teeth tender tennis tepid terrain than that the thee their theirs them then there these they
thief thieves thirst thirty this thorny those thou though thought threw thrice through thrown thus
thy thyme tidal timely timid tinny tinsel tipsy tissue today tofu together told tomato tomatoes
tonal tonight too took tooth tore torn toward toxic tragic trash tribal tricky triple trite trod
tropical trove truly tundra turf twang tweed twelve twenty twice twit ugh ultra umber unable uncut
under undid undo undone undue uneasy uneven unfair unfit unique unjust unkind unknown unless unlike
unlit unmet unreal unrest unripe unsafe unseen unset untidy until unto untold untrue unused unwell
unwise unzip uphill upon upper ups upset upsets upward urban urgent usage useful usual utmost
vacant valid valor vanity various veal vegan velvet venom verbal versus very veto vetoed vetoes via
viable vigil vigor vim vinyl viral virtue visit visited visits visual vital vivid vocal vodka vogue
volcano voter voters wack wacky wan warmly warmth was watery wealth wee weedy weekly well wells
went wept were west western what when where whet whether whey which whiff while whim whiz who whoa
whole wholly whom whose why wicked widely wife wildly wintry wiry wisdom wisely wispy with within
without wives woke woken wolf wolves woman women won wooden woody woof woolly wordy wore worn worse
worst worth worthy would wove woven wrath wreath wrong wrote wrung wry yea yeah yearly yellow yen
yep yes yet yoga yogurt yon yonder yore you your yours yule yum yummy zeal zed zen zenith zigzag
zinc zing
