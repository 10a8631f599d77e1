able achy acute airy ample angry antsy apt artsy arty ashy baggy bald balmy bare barmy base batty
bawdy beady beefy bendy big bitter bitty black bland blank bleak blind blond blue bluff blunt boggy
bold bonny bony boozy bossy boxy brash brave breezy brief bright briny brisk broad brown buggy
bulky bumpy burly bushy busy calm canny catty chary cheap chewy chilly clean clear clever close
cloudy clumsy coarse cocky cold comfy common cool corny costly cosy coy cozy crafty crass crazy
creamy creepy crisp cross crude cruel curly curt curvy cushy cute daft dainty damp dandy dank dark
deadly deaf dear deep deft dense dewy dim dingy dinky dire dirty dizzy dodgy dorky dotty dour dowdy
downy dozy drab dreamy dreary droll drowsy drunk dry dull dumb dumpy dusky dusty early earthy easy
edgy eerie empty faint fair false fancy fast fat fatty feeble few fierce fiery filmy fine firm
fishy fit fizzy flaky flat fleet fluffy foamy foggy fond foul foxy frail frank free fresh frosty
full funky funny furry fussy fuzzy gassy gaudy gaunt gawky gay geeky gentle giddy glad glib gloomy
glossy glum godly goofy gory grand grassy grave gray greasy great greedy green grey grim grimy
gross gruff grumpy guilty gummy gusty gutsy hairy handy happy hard hardy harsh hasty hazy heady
hearty heavy hefty high hilly hip hoary hollow holy hot huffy huge humble hungry hunky husky icky
icy idle iffy inky itchy jammy jazzy jerky jolly juicy jumpy keen kind kindly kinky kooky lacy lame
lank lanky large late lax lazy leafy leaky lean leery leggy lewd light likely limp limy lithe
little lively lofty lonely long loony loopy loose loud lousy lovely low lowly lucky lumpy lush
lusty mad mangy manly mature mealy mean meaty meek mellow mere merry messy mighty mild milky minty
misty moist moldy moody mossy mousy mucky muddy muggy murky mushy musky musty mute narrow nasty
natty near neat needy nerdy nervy new nice nifty nimble nippy noble noisy nosy numb nutty odd oily
old pale paltry pasty peppy perky pesky petty phony picky pink pithy plain plump plush polite poor
posh pretty prim proud pudgy puffy pulpy puny pure pushy quaint quick quiet racy rainy rank rare
rash raspy ratty raw ready red remote rich ripe risky ritzy rocky roomy rosy rough round rowdy
ruddy rude runny rusty sad safe salty sandy sane sappy sassy saucy savvy scaly scant scarce scary
secure seedy serene severe sexy shady shaky sharp sheer shiny short showy shrewd shrill shy sick
silky silly simple skinny slack sleek sleepy slick slight slim slimy slow sly small smart smelly
smoky smooth smug sneaky snide snowy snug soapy sober soft soggy soon sooty soppy sore sorry sound
soupy sour spare sparse speedy spicy spiky spiny spooky spry square stable stale stark steady steep
stern sticky stiff still stony stormy stout strange strict strong sturdy suave subtle sulky sunny
sure surly sweet swell swift tacky tall tame tan tangy tardy tart tasty tatty taut tawny teary
teeny tender tense terse testy thick thin thorny tidy tight timely tinny tiny tipsy tough tricky
trim trite true tubby ugly uneasy unfair unkind untidy vague vain vast vile wacky wan warm warty
wary wavy waxy weak weary weedy weepy weird wet whiny white wide wild wily wimpy windy wintry wiry
wise wispy witty wonky woody woolly woozy wordy wormy worthy young yucky yummy zany zesty zippy
