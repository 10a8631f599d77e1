able achy acute airy ample angry antsy apt artsy arty ashy baggy bald balmy bare barmy base batty
bawdy beady beefy bendy big bitter bitty black bland blank bleak bleary blind blond bloody blue
bluff blunt blurry boggy bold bonny bony boozy bossy bouncy boxy brainy brash brassy brave brawny
breathy breezy brief bright briny brisk brittle broad broody brown bubbly buggy bulky bumpy burly
bushy busy calm canny catchy catty chalky chary chaste chatty cheap cheeky cheery cheesy chewy
chilly chirpy choice choosy choppy chubby chummy chunky clammy classy clean clear clever clingy
close cloudy clumsy clunky coarse cocky cold comely comfy common cool corny costly cosy coy cozy
crabby crafty craggy cranky crass crazy creaky creamy creepy crisp crispy cross crude cruel crumbly
crummy crunchy crusty cuddly curly curt curvy cushy cute daft dainty damp dandy dank dark deadly
deaf dear deep deft demure dense devout dewy dim dingy dinky dippy dire dirty dizzy dodgy dorky
dotty dour dowdy downy dozy drab drafty dreamy dreary dressy droll droopy drowsy drunk dry dull
dumb dumpy dusky dusty early earthy easy edgy eerie empty faint fair false fancy fast fat fatty
faulty feeble feisty few fickle fiddly fierce fiery filmy filthy fine firm fishy fit fizzy flabby
flaky flashy flat fleecy fleet fleshy flighty flimsy floppy floury fluffy foamy foggy fond foul
foxy fragile frail frank freaky free fresh frilly frisky frizzy frosty frothy fruity full funky
funny furry fussy fuzzy gassy gaudy gaunt gauzy gawky gay geeky gentle giddy giggly glad glassy
glib glitzy gloomy glossy glum gnarly godly goofy gory grainy grand grassy grave gray greasy great
greedy green grey grim grimy grisly gritty groggy groovy gross grouchy grubby gruff grumpy guilty
gummy gushy gusty gutsy hairy hammy handy happy hard hardy harsh hasty haughty hazy heady healthy
hearty heavy hefty high hilly hip hoarse hoary hollow holy homely hot huffy huge humble hungry
hunky husky icky icy idle iffy impure inky itchy jammy jaunty jazzy jerky jolly juicy jumpy keen
kind kindly kinky knotty kooky lacy lame lank lanky large late lax lazy leafy leaky lean leery
leggy lengthy lewd light likely limp limy lithe little lively lofty lonely long loony loopy loose
loud lousy lovely low lowly lucky lumpy lush lusty mad malty mangy manly marshy mature mealy mean
measly meaty meek mellow mere merry messy mighty mild milky minty misty moist moldy moody mossy
mousy mucky muddy muggy murky mushy musky musty mute narrow nasty natty near neat needy nerdy nervy
new nice nifty nimble nippy noble noisy nosy numb nutty obscure odd oily old ornery pale paltry
pasty patchy peachy pearly peppy perky pesky petty phony picky pink pithy plain plucky plump plush
pointy poky polite poor portly posh potty pretty prickly prim proud pudgy puffy pulpy punchy puny
pure pushy quaint queasy quick quiet quirky racy rainy rank rare rash raspy ratty raw ready red
remote rich ripe risky ritzy rocky roomy rosy rough round rowdy ruddy rude runny runty rusty sad
safe saggy salty sandy sane sappy sassy saucy savvy scaly scant scanty scarce scary scrawny scruffy
seamy secure sedate seedy serene severe sexy shabby shady shaggy shaky sharp sheer shifty shiny
shoddy short showy shrewd shrill shy sick sickly silky silly silty simple sincere sketchy skimpy
skinny slack sleazy sleek sleepy slick slight slim slimy sloppy slow slushy sly small smart smelly
smoky smooth smug snaky snappy snazzy sneaky snide snooty snotty snowy snug soapy sober soft soggy
soon sooty soppy sore sorry sound soupy sour spare sparse speedy spicy spiky spiny spongy spooky
sporty spotty springy spry square squeaky squishy stable stale starchy stark starry stately steady
steamy steely steep stern sticky stiff still stingy stinky stocky stodgy stony stormy stout strange
streaky strict stringy stripy strong stubby stuffy stumpy stupid sturdy suave subtle sudsy sulky
sultry sunny supple sure surly swampy swanky sweaty sweet swell swift tacky tall tame tan tangy
tardy tart tasty tatty taut tawdry tawny teary teeny tender tense terse testy thick thin thirsty
thorny thrifty tidy tight timely tinny tiny tipsy toasty toothy touchy tough trashy trendy tricky
trim trite true trusty tubby twisty ugly uneasy unfair unhappy unkind unlucky unruly untidy vague
vain vast vile wacky wan warm warty wary wavy waxy weak wealthy weary weedy weeny weepy weighty
weird wet wheezy whiny white wide wiggly wild wily wimpy windy wintry wiry wise wispy witty wobbly
wonky woody woolly woozy wordy wormy worthy wrinkly young yucky yummy zany zesty zingy zippy
