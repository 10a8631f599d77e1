aback abed ably aboard about above abroad absurd abuzz achoo acne acrid across actual adios ado
adrift advice aegis afar afire afloat afoot afoul afraid aft after again against agape agile aglow
ago agog ague aha ahead ahem ahoy ajar akin alas algal alike alive all almost alms aloft aloha
alone along aloof aloud already also always amber amid amino amiss amity ammo amok among amply anal
and anew anime anise anon another any anyhow anyone anyway apace apart aptly aqua arctic ardent
ardor argon arid around arson ashen ashore askew asleep aspic astir astray astute atomic atop audio
aught aural avian avid aware awash away awful awry axial azure bacon bad badly bah baize banal
barely barley barren basal because before behalf beige belle below beneath beside between beyond
bile bingo bison blase bling bliss bogus borax boron bosh botany both bran brawn bream brie brunt
brutal buxom cagey cannot cant caped careful cattle celery central certain chaos chard chess chic
chock circa civil corps cosmic cosmos could coyly cress croup crud cubic cumin cyan dang daylight
dead dearly debris decent deeps deer demi dental dibs dicey dimly dirt dismal distant docile dopey
dopier dopiest dost doth drat dregs dryly dual duh duly dung dunno during each eager eared easily
east eastern ebony ecru eek egad either elan eldest elfin else emery endless enough entire ere ergo
eternal ethos ever every fab fairly fame famed famous fatal feces fennel feral fertile feta fetal
fetid fey fie filet filets filth finite firmly flab flak flax floral flu fluent focal foliage for
fore forever former forth freely fro from frugal fully fun fungal furze fuzz gaga gaily garlic
gauzy gee gently ghee girly gladly glee global gloom golden golly gonna goo gooey gorse gosh gotta
gout greed grist grog gruel guano guile guilt gunk gusto haiku haikus halal hale hap hardly hast
haste hath haves havoc health healthy heck hemp hence her here hers herself hertz hey highly him
himself his history hiya hmm hokey holey homey honest hotly howdy however hued huh humane humid
humus hyper icily idly inane inapt indeed indie indigo indoor inept inert info innate insane
instead intact into ionic irate ire its itself joyful judo just jute kaput karma kin kith kohl
krill kudos laden laity lately latent latter lawful least legal legit less lest lethal liege lieu
linear lingo lint lite livid loam loamy loath lobed lone lore loudly loyal lucid lunar lupus lurid
lye lymph macho madly mafia magma mainly maize mamma maned manga mange manic manna many math maths
may maybe mega meh mental merely mica micro mid midst mien might mirth modal modern modest molten
mono moose more mores most mostly much mucus mumps murk music musk mutual myrrh myself nah naive
naked natal naval nearby nearly neatly nee neither neon never newly news next nexus nicely nigh nil
none nope nor north not now nowhere nth oaken obese oddly odds off offal oft often oho olden once
online only onto oomph oops opaque openly ornate ouch ought our ours outer ovate overt ozone pah
papal partly passe peace penal pent per perhaps pert phew pied piety pious pith placid plenty
poetic poetry polar polio polo pomp pooh poorly pork potent pow prone proper prose pubic puce pus
quartz quasi quickly quid quietly quite quoth rabid rabies radon random rapidly rapt rarely raring
rather rayon real really recent reedy regal rehab renal retro rife rigid rigor rime riven robust
rote rotten roux rugby rugged rummy runic rural rustic sacred sadly safely sago saline same sanity
sans sass satay saute scarlet scenic scree scuba scum seaside seldom senile sepia serge series
serious several shall shalt shank she sheep should shyly sic silent silken similar simply since
sine sis sisal skint slag slang slender slowly smog smut snot soccer softly solar solemn some
someone sonic sonny soot south soy spinal spunk staid static stead strife such sudden suds suet
sullen sumo sunlight sunlit sunshine superb surely sushi swag swine tacit tact talc tapas taupe
tennis tepid than that the thee their theirs them then there these they thine this those thou
though thrice through thus thy thyme tidal timid tinsel today tofu together tonal tongs tonight too
topsy toward toxic tragic tribal trice tripe tropical truly tulle twain twee tween twice twill ugh
ultra umber unable uncut under undue uneven unfed unfit unique unjust unless unlike unlit unmet
unreal unrest unripe unsafe unseen unset until unto untold untrue unused unwed unwell unwise uphill
upon upward urban urea urgent urine useful usual utmost vacant valid valor vapid various veal
versus verve very vetch via viable vigor vim viral vital vivid vocab voila wack wanna warmly warmth
watery waxen wealth west wetly wham what whee when where whether whew whey which while whist who
whoa wholly whom whose wicked widely wildly wisely with within without wiz wont wooden worse worst
worth would wrath wryly xenon yeah yearly yep yet yikes yoga yon yonder yore you your yours yuan
yuck yule yum yup zeal zen zilch zinc zonal
