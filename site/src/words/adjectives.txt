able acute airy ample angry apt arty baggy bald balmy bare base beady big bitter black bland blank
bleak blind blond blue bluff blunt bold bony bossy brash brave breezy brief bright briny brisk
broad brown buggy bulky bumpy burly bushy busy calm canny cheap chewy chilly clean clear clever
close cloudy clumsy coarse cold common cool costly cosy coy cozy crafty crazy creamy creepy crisp
cross crude cruel curly curt cute daft dainty damp dank dark deadly deaf dear deep deft dense dewy
dim dire dirty dizzy dour downy drab dreamy dreary drowsy drunk dry dull dumb dusky dusty early
earthy easy edgy eerie empty faint fair false fancy fast fat fatty feeble few fierce fiery fine
firm fishy fit fizzy flaky flat fleet fluffy foamy foggy fond foul foxy frail frank free fresh
frosty full funky funny furry fussy fuzzy gaudy gaunt gay gentle giddy glad glib gloomy glossy glum
goofy gory grand grassy grave gray greasy great greedy green grey grim grimy gross gruff grumpy
guilty gummy gusty hairy handy happy hard hardy harsh hasty hazy heady hearty heavy hefty high
hilly hip hollow holy hot huge humble hungry husky icy idle iffy inky itchy jerky jolly juicy jumpy
keen kind kindly lacy lame lanky large late lax lazy leafy leaky lean light likely limp lithe
little lively lofty lonely long loose loud lovely low lucky lumpy lush mad manly mature mean meaty
meek mellow mere merry messy mighty mild milky minty misty moist moody mossy mousy mucky muddy
murky mushy musty mute narrow nasty near neat needy new nice nifty nimble nippy noble noisy nosy
numb nutty odd oily old pale paltry pasty perky pesky petty phony picky pink pithy plain plump
plush polite poor posh pretty prim proud puffy puny pure quaint quick quiet rainy rank rare rash
ratty raw ready red remote rich ripe risky rocky roomy rosy rough round rowdy ruddy rude runny
rusty sad safe salty sandy sane sassy scant scarce scary secure seedy serene severe shady shaky
sharp sheer shiny short shrewd shrill shy sick silky silly simple skinny slack sleek sleepy slick
slight slim slimy slow sly small smart smelly smoky smooth smug sneaky snide snowy snug soapy sober
soft soggy soon sooty sore sorry sound sour spare sparse speedy spicy spiky spiny spooky spry
square stable stale stark steady steep stern sticky stiff still stony stormy stout strange strict
strong sturdy suave subtle sulky sunny sure surly sweet swell swift tacky tall tame tan tangy tardy
tart tasty taut tawny teary teeny tender tense terse thick thin thorny tidy tight timely tinny tiny
tipsy tough tricky trim trite true ugly uneasy unfair unkind untidy vague vain vast vile wacky wan
warm wary wavy weak weary weedy weird wet white wide wild wily windy wintry wiry wise wispy witty
woody woolly wordy worthy young yummy zany
