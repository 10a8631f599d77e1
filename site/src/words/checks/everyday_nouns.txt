mother father parent sister brother aunt uncle cousin baby boy girl friend neighbor husband daughter
son granny grandma grandpa nephew niece twin adult teenager stranger guest boss partner enemy

head hair face eye ear nose mouth lip tongue chin cheek neck throat shoulder arm elbow wrist hand
finger thumb nail chest belly back hip leg knee ankle heel toe bone brain heart lung muscle eyebrow

house home room kitchen bedroom bathroom hall attic basement garage roof wall floor ceiling door
window stair bed pillow sheet blanket chair sofa table desk lamp mirror clock rug curtain
fridge freezer oven stove sink bath shower toilet towel cupboard drawer plate bowl cup mug fork
spoon pan kettle bottle jar box bag bin broom ladder hammer screw key lock candle battery switch

meal lunch dinner supper snack sandwich burger pizza soup salad egg cheese sausage steak pie cake
cookie biscuit pancake dessert sweet apple banana orange lemon grape pear peach plum cherry berry
carrot onion bean pea pepper cucumber nut drink juice coffee recipe flavor menu diet picnic

shirt blouse sweater jumper jacket coat dress skirt suit sock shoe boot slipper hat cap glove belt
button zipper pocket collar sleeve uniform necklace bracelet earring umbrella handbag backpack

animal pet dog puppy cat kitten horse pony cow pig goat chicken duck rabbit rat bear lion tiger
monkey gorilla elephant zebra whale shark seal frog snake bird owl eagle ostrich seagull spider bee
fly worm dinosaur tortoise cheetah lobster paw tail wing beak feather nest cage

tree flower plant seed root branch bush forest field hill mountain valley river lake ocean beach
island wave rock stone cloud storm wind star planet shadow season flood fire flame surface

school class lesson teacher student pupil subject test exam answer mistake book page word letter
sentence story poem pen pencil eraser ruler crayon notebook number sum square circle triangle angle
line shape color size length height depth inch mile pound total average example method skill

town city village country capital street road highway corner bridge park station airport hospital
library museum theater cinema church temple hotel shop store market bank office factory farm college
car bus truck taxi train plane boat ship bicycle scooter vehicle wheel engine ticket trip vacation

job doctor nurse dentist farmer officer soldier sailor pilot driver lawyer manager engineer actor
singer writer leader member customer patient company business career meeting project product service
price cost bill coin wage salary tax profit budget account payment bargain receipt contract

game toy doll ball team player match goal score prize winner race puzzle song guitar piano drum movie
picture photo camera phone computer screen keyboard website email message program app video channel
party present birthday wedding holiday festival balloon magazine gun weapon bullet battle war

second minute hour day week weekend month year century morning evening night moment date age future
hundred thousand million billion dozen quarter pair couple group piece part amount level limit

thing idea thought reason choice decision problem solution question fact truth secret opinion belief
feeling emotion dream plan purpose result effect action activity accident event chance danger right
rule law crime nation society culture religion language system process pattern detail feature affair
position place area side edge center distance name voice sound noise smell illness disease medicine
