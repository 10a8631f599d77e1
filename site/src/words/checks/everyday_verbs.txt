walk jump hop skip climb crawl dance march move turn stop stay wait hurry rush chase follow arrive
enter return travel visit cross pass reach escape land sail float roll slip trip explore wander

talk ask answer call shout scream whisper explain describe discuss argue agree promise thank greet
invite warn mention repeat reply report announce complain question beg pray joke lie boast name

look watch stare listen notice smell taste touch like love hate want need wish hope fear worry care
enjoy miss trust believe guess wonder imagine remember realize consider decide expect suppose doubt
learn study discover solve count measure compare check judge matter seem appear exist

smile laugh cry frown yawn sneeze cough breathe blink wink nod wave hug kiss clap kick punch bully
push pull lift carry drop grab pick place open close lock press squeeze rub scratch tickle point

cook bake boil fry mix stir pour slice peel chew swallow wash clean dry wipe brush comb dress iron
tidy fold pack fix repair paint color glue tie wrap fill empty water plant heat cool light melt burn

work play rest relax start finish end continue complete try help use change create design improve
increase reduce add remove join share borrow save waste spare owe earn order offer accept refuse
allow require involve include provide produce protect prepare practice train race score cheat fail
manage arrange collect deliver receive support attack defend destroy damage injure kill die live
happen cause force bother annoy scare surprise interest bore please punish marry phone text message
print copy type click download record film picture list sort form last total cure heal rain snow
