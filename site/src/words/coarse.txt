anal anus anuses ass asses cock cocks damn damned damns fart farted farting farts hell hells penis
penises poo pooed pooing poos poop pooped pooping poops sex sexed sexes sexing sexy sexier sexiest
sperm sperms tit tits vagina vaginas
