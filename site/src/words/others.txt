aback aboard about above abroad absurd acrid across actual ado adrift advice afar afloat afoot
afraid aft after again against agile aglow ago agog aha ahead ahoy ajar akin alas alike alive all
almost alms aloft alone along aloof aloud already also always amber amid amiss among and anew anon
another anti any anyhow anyone anyway apart aqua arctic ardent arid around ashen ashore askew
asleep astray astute atomic atop audio avid aware away awful awry axial azure bacon bad badly bah
banal barely barley barren because before behalf beige below beneath beside between beyond bile
bison bliss bogus botany both bran brawn brie brutal cannot careful cattle celery central certain
chaos chess chic civil cosmic cosmos could cress cubic cyan data daylight dead dearly debris decent
deer demi dental dirt dismal distant docile dregs dual duh duly during each eager easily east
eastern eaves ebony either eldest else endless enough entire eternal ethos ever every fairly fame
famous fatal fennel feral fertile feta fetid filth finite firmly flax floral flu fluent focal
foliage for fore forever former forth freely fro from frugal fully fun fungal fuzz garlic gee
gently gladly glee global gloom golden goo gooey gosh gruel guile guilt gusto hale hardly haste
hath havoc health healthy hemp hence her here hers herself hey highly him himself his history
honest however huh humane humid humus inane indeed indigo indoor inept inert innate insane instead
intact into irate ire its itself jagged joyful judo just jute karma kin laden lately latent latter
lawful least legal less lest lethal lieu linear lint livid loam loamy loath lone lore loudly loyal
lucid lunar lurid madly magma mainly maize manic many maybe mega mental merely mica mid midst might
mirth modal modern modest molten moose more most mostly much murk music musk mutual myself naive
naked naval nearby nearly neatly neither neon never newly next nicely nigh nil none nope nor north
not now nowhere oaken obese oddly odds off oft often olden once online only onto oops opaque openly
ornate ouch ought our ours outer ovate overt ozone partly peace penal pent per perhaps pert piety
pith placid plenty poetic poetry polar polo pomp poorly potent prone proper prose pus quartz
quickly quietly quite rabid random rapidly rapt rarely rather real really recent reedy regal renal
retro rife rigid rime robust rote rotten rugby rugged rural rustic sacred sadly safely saline
sanity sans scarlet scenic scum seaside seldom senile sepia series serious several shall she sheep
should shyly silent silken similar simply since sis slang slender slowly smog soccer softly solar
solemn some someone sonic soot south soy spinal staid static stead strife such sudden suds suet
sullen sunlight sunlit sunshine superb surely sushi swine tacit tact talc tennis tepid than that
the thee their theirs them then there these they this those thou though thrice through thus thy
thyme tidal timid tinsel today tofu together tonal tonight too toward toxic tragic tribal tropical
truly twice ugh ultra umber unable uncut under undue uneven unfit unique unjust unless unlike unlit
unmet unreal unrest unripe unsafe unseen unset until unto untold untrue unused unwell unwise uphill
upon upward urban urgent useful usual utmost vacant valid valor various veal versus very via viable
vigor vim viral vital vivid wack warmly warmth watery wealth west what when where whether whey
which while who whoa wholly whom whose wicked widely wildly wisely with within without wooden worse
worst worth would wrath yeah yearly yep yet yoga yon yonder yore you your yours yule yum zeal zen
zinc
