able airy angry bald bare big black bland bleak blue blunt bold brave brief bright brisk broad
brown bumpy busy calm cheap clean clear clever close cloudy coarse cold cool cosy coy cozy crazy
crisp crude cruel curly cute damp dark deaf dear deep deft dense dim dire dirty dizzy dry dull dumb
dusty early easy edgy faint fair fancy fast fat few fierce fine firm fit flat foggy fond foul free
fresh full funny fuzzy gentle glad grand grave gray great green grey grim gross hairy handy happy
hard hardy harsh hasty hazy heavy high holy hot huge humble hungry icy idle jolly juicy keen kind
lame large late lazy leafy lean light limp lively lonely long loose loud lovely low lucky lush mad
mean meek merry messy mild misty moist mossy muddy narrow nasty near neat new nice noble noisy odd
oily old pale pink plain plump poor pretty proud pure quick quiet rainy rare raw red rich ripe
rocky rosy rough round rude rusty sad safe salty sandy sane scary shady sharp shiny short shy sick
silky silly simple sleek sleepy slick slim slow sly small smart smooth smug snowy snug soft soon
sore sour spicy stale stark steady steep stern sticky stiff still stony stout strict strong sturdy
sunny sure sweet swift tall tame tart tasty tense terse thick thin tidy tight tiny tough trim true
ugly vague vain vast vile warm wary wavy weak weary weird wet white wide wild wily windy wise witty
young zany
