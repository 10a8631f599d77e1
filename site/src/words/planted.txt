acorn air amber animal ant apple arm autumn bag bark basket bat beach bean bear bed bee beetle bell
berry bird blanket bloom blossom boat bone book box branch brave bread breeze bridge bright brook
brown bud butter cake calm candle candy carrot carry castle cat cave chair charm cherry circle clay
clear climb cloud clover coast coat colony cool coral corn cow crab crane crawl cream creek cricket
crow crown crumb cup daisy dance dark dawn day deer desert dew dig dinner dirt dog door dove dragon
dream drift drum duck dusk eagle ear earth east egg elm family fan farm farmer feast feather fern
field fig fire fish flame float flower flute fly foam fog forest fox fresh friend frog frost fruit
fun garden gate gather gentle giant ginger glass glow goat gold golden grain grape grass green
ground grove grow happy hare harvest hat hay heart hedge hen herb hill hive home honey hop hope
horn horse house hum hut ice insect island ivy jam jar journey jungle key kite kitten ladder lake
lamb lamp land lane lantern laugh leaf lemon letter lid light lily lime line lion lizard log lunch
magic mango map maple march market meadow melon mint mist mole monkey moon morning moss moth mouse
mud music nature nest net night north note nut oak ocean oil olive onion orange orchard otter owl
paint palm pan paper parade parrot party path pea peach pear pearl pebble pen pencil petal piano
picnic picture pie pig pine planet plant plate plum pocket pod pollen pond pool pot potato pumpkin
queen quiet rabbit rain rainbow raven red reed rest ribbon rice ring ripe river road robin rock
root rope rose round run sage sail salad salt sand sap scent scout sea seal season secret seed
shade shadow share sheep shell shelter shine ship shore silk silver sip sister sky sleep slope
smile snail snake snow soft soil soldier song soup spice spider spoon spring sprout stalk stamp
star steam stem step stone storm story straw stream sugar summer sun sunrise sunset swan swarm
sweet table tail tale tea ten tent thorn thunder tide tiger time toad toast tomato top tower town
toy trail train travel treat tree trunk tulip tune tunnel turtle twig valley village vine violet
walk walnut wander warm wasp water wave weather web weed west wet whale wheat whisper wild win wind
window wing winter wolf wonder wood worker world worm yard yellow
