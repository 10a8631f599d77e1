# The Leaf Parade

A word game for the browser. Leafcutter ants march toward their nest, each with a letter. Type a
word, or tap the ants, and the leaders shuffle into that order, but none will move more than two
places. Every unbroken run of words grows a chamber of the garden below. When the parade is over,
you can watch a better way to send the same ants, if one was found.

Enter sends a word, Esc clears it, `-` drops the front ant's leaf, `?` takes one of three hints, and
`<` takes back a move, up to three times.

Each day has a parade of its own, the same for everyone, with a last ant and a target. Its address
is like `/?day=2027-03-01`. A numbered parade, as in `/?parade=11`, never runs out, and always brings
the same ants. The browser keeps every day that you've played in, twelve of your numbered parades
and your best score in those, and the Parades button lists them. The plain address opens the latest
numbered parade that you've played in and not finished, or else today's, and the address takes a
parade's number or day once you've played in it. If a parade has gone on in another tab, your next
move brings this tab up to date, with the other's moves, hints and take-backs, and isn't made.

It's written in Stet, whose pages are experimental. It has been tried only in Chromium.

    stet run --watch    # serves the page, and needs Node 22.15 or later
    stet test           # the page's tests need Chromium, and --scripts needs Python 3.10 too
    stet prove
    stet release        # writes the site to site/dist

## The rules

From [the brief](SPEC.md):

- No ant gains or loses more than two places, measured from its original place across all words.
- A listed word is accepted whenever some assignment of matching ants makes it legal.
- An ant that's passed over must join the next word or drop its leaf.
- Every leaf is counted once, as delivered or dropped.

The owner has decided:

- "Some assignment" means the ants of the word that's being sent. A word never changes which ants
  spelled an earlier one.
- A word never drops the leaf of an ant that it passes over itself, so XCAT doesn't spell CAT until
  the X has been dropped by hand.
- Try again replaces the finished try without asking, and never touches another parade.
- When a thirteenth parade is saved, the one that goes is the finished parade, among the twelve, that
  was played longest ago. Only if all twelve are unfinished does the one played longest ago go. But a
  parade that hasn't been played in never costs one that has, so the oldest of those goes first.
- No hint and no better parade has one of the 39 coarse words in site/src/words/coarse.txt, even if
  the player sent it. The scouts give the best way that they can find with the other words, which
  include longer ones such as PASS and HELLO. A coarse word that's typed is accepted and scored like
  any other, and it counts among the words that fit.
- When a numbered parade can't last, a hint begins the way that scores the most before it ends, as on
  a day.
- A sentence that begins with an ant's letter begins with "The", as in "The I was passed over".

The owner's rules for the daily parade:

- A day's line is that of the parade whose number is its date, as in 20270301, cut at the smallest
  count of ants, from 60 up, that can all be delivered with the words of planted.txt. No ant follows
  the last. It's over when the last has gone, at ten drops, or on Finish.
- The target is the most points for delivering every leaf with no coarse word. A player may beat it
  by dropping a leaf, by stopping early or with a coarse word. So with no coarse word, a shared result
  above the target always shows a dropped leaf or ants left.
- A day's target follows the word list, so a new word can raise a past day's. The Parades list shows
  the target that was saved with the day.
- A hint begins the way that drops the fewest leaves from here to the last ant, and among those
  scores the most. If the parade can't last that long, it plays for points.
- The first try is the day's result once it's over, and nothing in any tab changes it. Try again
  starts a practice, which is never saved and can't be shared.
- Share copies the day, the points and the target, the hints that were used up, a 🍃 for each word
  and a 🍂 for each dropped leaf, and the day's address. If any moves were taken back, their count
  follows the hints. If the day ended with ants left, by Finish or by drops, that line ends with their
  count, as in ", 1 ant left".
- Every day that's been played in is kept for good. Days aren't among the twelve saved parades, and
  don't count toward the best score.
- Today goes by the device's calendar, and midnight leaves an open parade alone. An address can name
  any day from 1 January 2027 to tomorrow. Any other value opens today's, and the page says so.
- The list has today, then the other days that were played in, latest date first, and then the
  numbered parades, last played first. Opening one changes nothing that's saved.

The owner's rules for taking back a move:

- Take back undoes the last move: a leaf that was dropped by hand, or a word along with any leaves
  that it dropped. It also clears what's been typed. Pressing it again undoes the move before.
- After a take-back, every word is accepted and scored just as if that move had never been made.
- Each try has three take-backs, in a numbered parade, on a day and in practice, and none gets more.
  With none left, or no move to take back, the button is disabled and `<` does nothing.
- A hint that's been used isn't given back, and the best score isn't lowered.
- The results, the better parade and Share's leaves go by the moves that stand.

The owner's rules for tries:

- Once a new try at a numbered parade has begun, a tab that was left on an earlier one changes
  nothing. Its next move, hint, take-back, Finish or Try again brings it up to date, with the usual
  notice, however alike the two tries are.
- A parade from New parade is saved and listed only once it's been played in: by a move, even one
  that's taken back, a hint that's used up, or Finish. Until then it pushes out no other, and the
  address names it, so that a reload brings it back.
- The plain address skips any try that hasn't been played in, such as a fresh Try again.

Where the owner was silent, these were decided too:

- An ant that drops its leaf still takes a place, within two of its own, and walks in empty-handed.
  That place may be in the middle of a word.
- A word can only drop the leaves of ants that an earlier word passed over. It drops as few as it
  can, and the page says which before it's sent. You can also drop the front ant's leaf at any time.
- Among equal assignments the earliest ants go.
- Words have three to eight letters, and may be repeated. One of n letters scores n(n − 1)/2, times
  its position in the run, up to five. Any dropped leaf breaks the run.
- A parade ends once ten or more leaves are dropped, or when you finish it. Any ant that was passed
  over then drops its leaf, since it has no word left to join.
- In a numbered parade, a hint begins the way that drops the fewest leaves over the next twenty or so
  places. A parade "can't last" if no way gets more than twenty places on before its tenth drop.
- A better parade sends exactly the same ants, and delivers more leaves, or as many for more points.
- If a parade has made room while its results were still open in a tab, a second try isn't saved until
  its first move or hint, so that Try again itself pushes out no other.
- A day's last ant has gone when none is left. If its last word passes over an ant, that one still
  has to drop its leaf.
- A way that sends a day's last ant lasts long enough for a hint, even if that's its tenth drop.
- A move, a hint that's used up, or Finish counts as playing in a day. Just opening it doesn't.
- Opening a parade from the list names it in the address, so that a reload brings it back.
- If a day's saved result has a word that this page doesn't know, the result is kept, and the day
  opens as practice.
- An address that has both a day and a parade's number goes by the day.
- Nothing can be taken back once a parade is over, not even the move that ended it, since a day's
  result never changes.
- A hint is free to hear again whenever the moves that stand are the ones that it was given after.
  If a take-back leads to the same place by other moves, a hint there is a new one.
- A take-back in a tab that was left behind is treated like a move: it brings the tab up to date, and
  is neither made nor used up.
- A try begins with Try again, or with playing in a parade that isn't saved. The browser keeps a count
  of each parade's tries for good, even once the parade has made room.
- A fresh Try again stays in the list, at 0 points, until it makes room. So does an empty parade that
  an older page saved, which looks just the same.
- Even a hint that would be free brings a tab on an earlier try up to date. A word that the tab
  refuses isn't a move, and doesn't.

## Limits

- **Full storage.** The page says that it couldn't save, and play goes on. A reload goes back to the
  last save, with the hints and take-backs that were left then, so it can undo the end of a day. Other
  tabs don't learn of a try that couldn't be saved.
- **A browser that's killed** can lose about its last minute of saves, without a word. That too can
  undo the end of a day, and give back hints and take-backs.
- **Two saves at one instant.** If two tabs save within milliseconds, one's move, Finish or Try again
  can be lost, even if they have different days or different numbered parades.
- **A tab with an older page** keeps to its old rules until it's reloaded, and its saves drop what it
  doesn't know of. One from before tries were counted can erase a later try, and save an empty parade
  in a played one's place. It also drops every parade's count of tries, so tabs that are open then may
  mistake an earlier try for the latest. One from before take-backs keeps the moves that stand, but
  loses the counts of take-backs, even in other days' results.
- **High-contrast themes.** In a light one, the icons for Parades and How to play are black on the
  dark green of the forest, and can hardly be seen.

## The word list

The list was written for this game, and has 27,701 words, counting their endings. It's meant to hold
everyday English, with each verb's past forms and each noun's plural. Rarer words may be missing. It
takes no names, abbreviations or slurs. It also leaves out obscene words, unless they have an
ordinary meaning too. The scouts can suggest any listed word that isn't in coarse.txt.

Its coverage is checked against about 3,000 forms in site/src/words/checks, which were gathered
apart from the list: everyday words by topic, and English's irregular verbs and plurals. The tests
require each to be listed, and on generated parades, to be accepted and counted whenever the ants
can spell it. That's a sample, so it can't show that no everyday word is missing.

A new word can raise a day's target, though it can't change a day's ants. A test has a checksum of
2027's targets, and fails if one changes.

To add a word, put it in each file of site/src/words that gives it endings that it should have.
Irregular forms follow their word, as in `ride/rode/ridden`. Two things must always hold:

- planted.txt stays as it is, since every parade is made from it.
- No word leaves the list, since a saved parade is replayed through it.

## What's proved

These hold of every game, however it's played:

- Every ant, sent or waiting, is within two places of where it began.
- Every ant is either waiting or has been sent exactly once. The counts of delivered and dropped
  leaves match the ants that were sent, and add up to their number.
- The game's record of its moves has just those ants, in order. Each word's ants spell it, and there
  are as many delivered leaves as the words have letters.
- Each move's points and its position in its run follow the rules above, and the score is their sum.
- The runs that the garden is drawn from have every word, in order, and just the delivered leaves.
- Once a game is over, no ant that was passed over is still waiting. Finishing sends just those ants,
  without their leaves, and leaves the score as it was.
- An ant's letter never changes. In an endless line, letters are always dealt further ahead than a
  word can reach.
- A line that's cut short, as a day's is, has a letter for each of its ants and no others, and no ant
  behind its last is ever sent.

These hold of every move:

- While the game goes on, a drop is always accepted. A word is accepted just when it's listed and the
  waiting ants can legally spell it.
- After the tenth drop, the only move that's accepted is a drop by an ant that was passed over. After
  finishing, or when no ant is left, none is.
- The ants that are sent for a word spell it legally. No other choice would drop fewer leaves, or as
  few with earlier ants.
- Each ant that was passed over joins the word or drops its leaf, and no other ant drops one for it.
- A drop sends just the front ant, without its leaf.
- A refused move changes nothing, and no move disturbs the ants or the moves that went before.

A typed word that's shown as ready is accepted, with the ants and points that were worked out for
it. Looking a word up finds it just when it's in the list. That relies on the list's being in
order, with three to eight letters to a word, which is checked when the page is built.

No hint and no better parade has a word that's in coarse.txt.

These hold of every try, for as long as it's open in one tab:

- It has at most three take-backs, and no move is undone without using one up. Neither a take-back
  nor a hint is ever given back.
- A take-back is accepted just when one is left, there's a move to take back, and the parade isn't
  over. One that's refused changes nothing.
- It removes just the last move, and leaves the very game that the other moves make when they're
  played from the start. So making a move and taking it back leaves no trace in the ants, the points
  or what's accepted next. That the rules accept those moves again is checked on every call.

These hold of the saved numbered parades:

- A save from any tab never lowers a parade's count of take-backs, and loses no move unless it has a
  new take-back. That leaves out Try again, a parade that makes room for a thirteenth, and one whose
  saved moves break the rules.
- A save or a Try again from an earlier try changes nothing, whatever its moves are. Try again, and
  saving a parade that isn't among the twelve, each begin a later try, and no parade goes back to an
  earlier one. That a tab gives the right number for its try is only tested.
- A save that only adds to its parade's latest try is always taken. No save lowers the best score.
- Just one parade makes room. It's the oldest that hasn't been played in, or else the finished one
  that was saved longest ago, or else the oldest. So no parade that's under way goes while one of the
  twelve is finished.
- Short of being tried again, a parade that's been played in goes only when twelve others that have
  been played in stay. That a move's, a hint's or Finish's save has been played in is checked on every
  call, and that New parade saves nothing is only tested.
- Try again leaves every other parade and the best score as they were. It's refused if the try has
  been saved with something that the tab lacks, unless the saved moves break the rules.
- The parade that's offered for the plain address is the latest that's been played in and isn't
  over.

These hold of the days:

- A day has at least 60 ants. That it has just the right count is only tested.
- A day in an address is accepted just when it's a date from 1 January 2027 to the day after today.
- Saving a day, from any tab, never removes one, never changes a saved result, and leaves every other
  day as it was.
- Nor does it lower an unfinished try's count of take-backs, or lose a move without a new take-back,
  unless the saved moves break the rules.
- A day's first save is always taken, and so is one that only adds to an unfinished try.
- The list of days has today first, and then each other saved day once, latest date first, with the
  figures that were saved.

Where the proofs stop:

- They cover calls that return. It isn't proved that the code never panics, or always ends.
- "Legal" means what `is_legal` says, in site/src/rules/shuffle.stet. It takes the ants of earlier
  words as final.
- They're about the rules and the saved parades and days. What the page passes to them, and what it
  draws, is only tested. So is turning a try into a save and back, apart from its count of
  take-backs.
- Whether one save "only adds" to another is decided by `goes_on_from`, in site/src/saves.stet. That
  it keeps a try's hints, and which moves it lets a new take-back remove, are only tested.
- A try has been "played in" if its save differs from a fresh one. That a move, a take-back, a hint
  that's used up and Finish each make it differ is only tested.
- They take it that the browser keeps each save, and that every tab has this page. See
  [Limits](#limits).

That a "better parade" really is better, and sends the same ants, is checked on every call: the
scout's moves are played through the rules, on the same parade's number, and thrown away unless they
pass. So is that a day's target can be met: the target is the score of a game that the rules
accepted, which delivers every leaf. If none were found the page would fail, and one has been found
for every day of the next hundred years. That one number always brings the same letters is only
tested.

## What's only tested

- That no parade without a coarse word beats the scout's. It's compared with brute force on games of
  three moves, and with a plain search on games of up to twenty, on runs that pass the top bonus, and
  on lines where the best way drops nine or ten leaves.
- That no way which delivers every leaf, with no coarse word, beats a day's target, and that a day has
  the fewest ants that planted words can deliver. Both are compared with a model that has none of the
  game's code, on generated days. It was also run once on every day from 2027 to 2036.
- That a shared result accounts for every leaf that wasn't delivered, on generated days, and that
  each way that the scout finds past a target of 2027 by stopping early shows what it cost.
- That a day's hint begins the best way to the last ant, or else the richest. It's compared with
  trying every move, on lines of 44 ants. Following the hints from a day's start meets its target.
- That a hint begins the richest way when a numbered parade can't last. It's compared with trying
  every move, on generated games and on lines that run out of words.
- That the days of 2027 keep their ants and targets, by checksums.
- That practice is never saved, and that days touch neither the numbered parades nor the best score.
- That coarse.txt has just the owner's 39 words, that each is listed, scored and counted, and that
  longer words which contain one are still suggested.
- That words which can be spelled together without a drop can also be played one at a time without
  one. That uses a two-letter alphabet, for every pair of three-letter words and for sets of five.
- That a line has a way through with no drops, on twenty parades. Lines are made by shuffling words.
- The word list's coverage, as above, and that it still has the 12,884 words that it began with.
- That parades keep their ants, by checksums of planted.txt and of 20,000 ants in four parades, and
  that a game's number and moves bring back the same game.
- That every word which fits is offered, and that while a word is typed, each ant is shown once and
  within two places of its own.
- Which move any other hint gives, the count of words that fit, and the reasons given for a refusal.
- That a hint is free again just after the same moves. It's compared with a plain stack of games.
- That a tab which is brought up to date has the other's moves, hints and take-backs, and can play
  on, and that it can't take back a move that it never saw. Three tabs that share a try are compared
  with a plain log, and three that try a parade again with a note of when each try began.
- The page: its figures, keys, taps, links, list, shared text, calendar, replay and saving, and
  sample pixels of the leaves, the badges and the garden. The rest of the picture was checked by
  eye, and nobody has listened to the sound.
- That the picture comes back by itself, as it was, when the browser restarts its graphics: during
  play, on the results and in a replay. test/graphics_restart.py forces that in Chromium.

## The code

In site/src, rules/ has the game and its claims, rules/proofs/ has their longer lemmas, words/ has
the list, and scene/ draws the canvas. session, replay, saves and diary hold the state, and most of
the other files are views. Stet keeps the proofs that took a long search in proofs/found.

The page uses Stet's look, icons, dialog, toasts, tooltips and list_keys. It leaves out
widgets/shortcuts, which ignores plain keys such as `-` while a text field has the focus. It also
leaves out extra/data_table, since the two parades in the results are lined up by place and have no
columns in common, and Parades is two lists of buttons in a fixed order, with nothing to sort, filter
or select.
