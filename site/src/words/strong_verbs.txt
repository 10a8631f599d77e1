arise awake bear beat become behold bend bet bid bind bite bleed blow break breed bring build burst
buy cast catch choose cling come cost creep cut deal dig dive draw drink drive dwell eat fall feed
feel fight find flee fling fly freeze get give grind grow hang hear hide hit hold hurt keep kneel
know lay lead leave lend let light lose make mean meet pay put quit read rend repay rid ride ring
rise run say see seek sell send set shake shed shoe shoot shrink shut sing sink sit slay sleep
slide sling slink slit speak speed spend spin spit split spread spring stand steal stick sting
stink stride strike string strive swear sweat sweep swim swing take teach tear tell think throw
thrust tread uphold wake wear weave weep win wind wring write
