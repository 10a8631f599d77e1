# The Leaf Parade

The Leaf Parade is a word game for the browser. Leafcutter ants march toward their nest, each with a
letter on its leaf. You type a word, and the leaders shuffle into that order, but none will move
more than two places. Every unbroken run of words grows a chamber of the garden below. When the
parade is over, you can watch a better way to send the same ants, if the game's scouts found one.

Each day has a parade of its own, which is the same for everyone, and has a last ant and a target
score. There are also numbered parades, which never run out.

## Start the page and play

You need Stet, and Node 22.15 or later. In this folder, run:

    stet run --watch

Then open <http://127.0.0.1:8080/?parade=11>. Its line begins `D U C K A R G D E N S U N R I E I S`.
Type each of these words, and press Enter to send it.

| Word | What the ants do | Points | Score |
|-|-|-|-|
| DUCK | They're already in order. | 6 × 1 | 6 |
| GARDEN | The G gains two places, and the A and the R each lose one. | 15 × 2 | 36 |
| SUNRISE | The second S gains two places, and passes over an I. | 21 × 3 | 99 |

You have 99 points. The I that was passed over must join your next word, such as FIRE, or drop its
leaf.

You can also spell a word by tapping its ants. Esc clears it, `-` drops the front ant's leaf, `?`
takes a hint, and `<` takes back a move. Finish ends the parade. The Parades button opens today's
parade, one that you've played in, or a new one.

## The rules

A *move* is a word or a dropped leaf, and a *try* is one go at a parade. A try has been *played in*
once it has had a move, even one that was taken back, or a hint that was used up, or Finish. The
*coarse words* are the 39 in site/src/words/coarse.txt.

### What must always hold

The first four come from [the brief](SPEC.md). [Limits](#limits) says where a browser can let a save
down.

- No ant gains or loses more than two places, measured from its original place across all words.
- A listed word is accepted whenever some assignment of matching ants makes it legal. That means the
  ants of the word that's being sent, since a word never changes which ants spelled an earlier one.
- An ant that's passed over must join the next word or drop its leaf.
- Every leaf is counted once, as delivered or dropped.
- A parade's number or day always brings the same ants, and a save always opens as it was left.
- Every day can be finished with no drop, for exactly its target. With no coarse word, a shared
  result above the target always shows a dropped leaf or ants left.
- A day's result never changes, whatever is done in any tab.
- No hint and no better parade has a coarse word, even if the player sent it.
- No try gets more than three take-backs. After one, every word is accepted and scored just as if
  that move had never been made.
- A tab on an earlier try never changes a later one, and Try again never touches another parade.
- A parade that hasn't been played in never pushes out one that has, and one that's under way is
  never pushed out while a finished one is saved.

### Words and drops

- Words have three to eight letters, and may be repeated. One of n letters scores n(n − 1)/2, times
  its position in the run, up to five. Any dropped leaf breaks the run.
- You can drop the front ant's leaf at any time. An ant that drops its leaf still takes a place,
  within two of its own, which may be in the middle of a word.
- A word can only drop the leaves of ants that an earlier word passed over, so XCAT doesn't spell
  CAT until you've dropped the X. It drops as few as it can, and the page says which before it's
  sent. Among equal assignments, the earliest ants go.
- A coarse word that you type is accepted and scored like any other, and counts among the words that
  fit. The scouts use all the other words, including longer ones such as PASS and HELLO.
- A sentence that begins with an ant's letter begins with "The", as in "The I was passed over".

### The end of a parade

- A parade ends once ten or more leaves are dropped, or on Finish. Any ant that was passed over then
  drops its leaf, since it has no word left to join.
- A day also ends when no ant is left. If its last word passes over an ant, that one still has to
  drop its leaf.
- A better parade sends exactly the same ants, and delivers more leaves, or as many for more points.

### Hints

- Each try has three hints. A hint types the first word of the scouts' best way from here, and is
  free if that way begins with a drop.
- The best way drops the fewest leaves, and among those scores the most. On a day it runs to the
  last ant, even if that's its tenth drop. In a numbered parade it gets more than twenty places on
  before its tenth drop.
- If no way lasts that long, the best is the one that scores the most before the parade ends.
- A hint is free to hear again whenever the moves that stand are the ones that it was given after.
  If a take-back leads to the same place by other moves, a hint there is a new one.

### Taking back a move

- Take back undoes the last move, along with any leaves that it dropped, and clears what's been
  typed. Pressing it again undoes the move before.
- With none of a try's three take-backs left, or no move to take back, the button is disabled and
  `<` does nothing.
- Nothing can be taken back once a parade is over, not even the move that ended it.
- The results, the better parade and Share's leaves go by the moves that stand. But a hint that's
  been used isn't given back, and the best score isn't lowered.

### The daily parade

- A day's line is that of the parade whose number is its date, as in 20270301. It's cut at the
  smallest count of ants, from 60 up, that can all be delivered with the words of planted.txt.
- The target is the most points for delivering every leaf with no coarse word. You may beat it by
  dropping a leaf, by stopping early or with a coarse word.
- The first try is the day's result once it's over. Try again starts a practice, which has hints and
  take-backs of its own, but is never saved and can't be shared.
- Share copies the day, the points and the target, the hints that were used up, a 🍃 for each word, a
  🍂 for each dropped leaf, and the day's address. After the hints come the counts of any take-backs
  and of any ants that were left, as in "0 hints, 1 taken back, 58 ants left".
- Today goes by the device's calendar, and midnight leaves an open parade alone.

### Addresses and the list

- `/?parade=11` opens a numbered parade, from 1 to 99,999. `/?day=2027-03-01` opens a day, from
  1 January 2027 to tomorrow. Any other day opens today's, and the page says so. An address that has
  both goes by the day.
- The plain address opens the latest numbered parade whose try has been played in and isn't over, or
  else today's.
- The address takes a parade's number or day once you've played in it, or opened it from the list or
  by New parade, so that a reload brings it back.
- Parades lists today, then the other saved days, latest date first, and then the numbered parades,
  last played first. Opening one changes nothing that's saved.

### Saving and trying again

- A day or a numbered parade is first saved when it's played in.
- Every saved day is kept for good. If its result has a word that this page doesn't know, the result
  is kept, and the day opens as practice.
- Twelve numbered parades are kept, along with your best score in any. Days count toward neither.
- When a thirteenth is saved, the one that makes room is the oldest that hasn't been played in, or
  else the finished one that was played longest ago, or else the one that was played longest ago.
- In a numbered parade, Try again replaces the finished try without asking. The fresh try stays in
  the list, at 0 points, until it makes room, and so does an empty parade that an older page saved.
- If a parade has made room while its results were open, Try again pushes out no other. The new try
  is then saved once it's played in, if there's no room for it before.

### Several tabs

- If a try has gone on in another tab, your next move, hint, take-back or Finish is neither made nor
  used up. Instead the tab is brought up to date, with the other's moves, hints and take-backs, and
  says so.
- A tab that's on an earlier try at a numbered parade is brought up to date in the same way, however
  alike the two tries are. Try again does that too.
- A word that a tab refuses doesn't bring it up to date. Nor does a hint to drop a leaf, unless the
  tab is on an earlier try.
- A try begins with Try again, or with playing in a parade that isn't saved. The browser keeps a
  count of each parade's tries for good, even once the parade has made room.

## Limits

- **Browsers.** Stet's pages are experimental, and this one has been tried only in Chromium.
- **Full storage.** The page says that it couldn't save, and play goes on. A reload goes back to the
  last save, with the hints and take-backs that were left then, so it can undo the end of a day.
  Other tabs don't learn of a try that couldn't be saved.
- **A browser that's killed** can lose about its last minute of saves, without a word. That too can
  undo the end of a day, and give back hints and take-backs.
- **Two saves at one instant.** If two tabs save within milliseconds, one's move, Finish or Try
  again can be lost, even if they have different days or different numbered parades.
- **A tab with an older page** keeps to its old rules until it's reloaded, and its saves drop what
  it doesn't know of. One from before tries were counted can erase a later try, and save an empty
  parade in a played one's place. It also drops every parade's count of tries, so tabs that are open
  then may mistake an earlier try for the latest. One from before take-backs keeps the moves that
  stand, but loses the counts of take-backs, even in other days' results.
- **High-contrast themes.** In a light one, the icons for Parades and How to play are black on the
  dark green of the forest, and can hardly be seen.

## The word list

The list was written for this game, and has 27,701 words, counting their endings. It's meant to hold
everyday English, with each verb's past forms and each noun's plural, so rarer words may be missing.
It takes no names, abbreviations or slurs, and no obscene words unless they have an ordinary meaning
too.

To add a word, put it in each file of site/src/words that gives it endings that it should have.
Irregular forms follow their word, as in `ride/rode/ridden`. Then update the count above and in
help.tests. Never change planted.txt, since every parade is made from it, and never remove a word,
since a saved parade is replayed through the list.

A new word can't change a day's ants, but it can raise its target, even a past day's. Parades then
still shows the target that was saved with the day. A test has a checksum of 2027's targets, and
fails if one changes.

## What's proved

Stet's prover has shown that these hold however the game is played, within the bounds that follow
them.

**The ants.** Every ant is within two places of where it began, and its letter never changes. It's
either waiting or has been sent exactly once, and the counts of delivered and dropped leaves match
the ants that were sent. No ant behind a day's last is ever sent.

**Moves.** While the game goes on, a drop is always accepted, and sends just the front ant. A word
is accepted just when it's listed and the waiting ants can legally spell it. No other choice of ants
would drop fewer leaves, or as few with earlier ants. Each ant that was passed over joins the word
or drops its leaf, and no other ant drops one. A refused move changes nothing. A word that's shown
as ready is accepted, for the points that were worked out for it.

**The score.** Each word's ants spell it, each move is scored by the rules above, and the score is
their sum. The runs that the garden is drawn from have just the words that were sent, in order.

**The end.** After the tenth drop, only an ant that was passed over can move, by dropping its leaf.
Nothing moves after Finish, or when no ant is left. Finish drops the leaves of just the ants that
were passed over, and leaves the score as it was. None of them is waiting once a game is over.

**The words.** Looking a word up finds it just when it's in the list, whose order and word lengths
are checked when the page is built. No hint and no better parade has a word that's in coarse.txt.

**Take-backs, in one tab.** A take-back is accepted just when one of the three is left, there's a
move to take back, and the parade isn't over. It removes just the last move, and leaves the very
game that the other moves make from the start. No move is undone without using one up, and neither a
take-back nor a hint is ever given back.

**Saving a numbered parade.** A save that only adds to its parade's latest try is always taken, and
no save lowers the best score. No save lowers a count of take-backs, or loses a move without a new
take-back, unless the parade is tried again, or makes room, or its saved moves break the rules. Just
one parade makes room, in the order given above. Short of being tried again, one that's been played
in goes only when twelve others that have been played in stay. The parade that's offered for the
plain address is the latest that's been played in and isn't over.

**Tries.** A save or a Try again from an earlier try changes nothing. Try again, and saving a parade
that isn't among the twelve, each begin a later try, and no parade goes back to an earlier one. Try
again leaves every other parade and the best score alone. It's refused if the try has been saved
with something that the tab lacks, unless the saved moves break the rules.

**Days.** A day has at least 60 ants, and an address's day is accepted just when it's from 1 January
2027 to tomorrow. A day's first save is always taken, and so is one that only adds to an unfinished
try. Saving never removes a day, changes a result or touches another day. Nor does it lower a count
of take-backs, or lose a move without a new take-back, unless the saved moves break the rules. The
list has today first, and then each other saved day once, latest date first, with its saved figures.

### Where the proofs stop

- They cover calls that return. It isn't proved that the code never panics, or always ends.
- They take it that the browser keeps each save, and that every tab has this page.
- "Legal" means what `is_legal` says, in site/src/rules/shuffle.stet.
- Whether one save "only adds" to another is decided by `goes_on_from`, in site/src/record.stet.
  That it keeps a try's hints, and which moves it lets a new take-back remove, are only tested.
- For the proofs, a try has been played in if its save differs from a fresh one. That a move, a
  take-back, a hint that's used up and Finish each make it differ is only tested.
- What the page passes to the rules and the saves is only tested, such as the number of a tab's try,
  and that New parade saves nothing. So is turning a try into a save and back, apart from its count
  of take-backs.

### What's checked on every call

- A better parade really is better, and sends the same ants. The scouts' moves are played through
  the rules, and thrown away unless they pass.
- A day's target is the score of a game that the rules accepted, and that delivers every leaf. If
  none were found the page would fail, and one has been found for every day of the next hundred
  years.
- The rules accept again the moves that a take-back leaves.
- A numbered parade that's saved by a move, a hint or Finish has been played in.

## What's only tested

**The ants.** Checksums show that parades keep their ants, for 20,000 ants in four parades, and that
the days of 2027 keep their ants and targets. A game's number and moves bring back the same game.
Twenty lines are searched for a way through with no drops.

**Words.** Every word that fits is offered and counted, and a refusal gives the right reason. While
a word is typed, each ant is shown once, within two places of its own. With a two-letter alphabet,
words that fit together without a drop also fit one at a time.

**The list.** About 3,000 everyday forms in site/src/words/checks, which were gathered apart from
the list, are listed, and accepted whenever the ants can spell them. That's a sample, so it can't
show that none is missing. The 12,884 words of first_list.txt are listed too. Each of the 39 coarse
words is scored and counted, and longer words that contain one are still suggested.

**The scouts.** No parade without a coarse word beats theirs, by brute force on games of three
moves, and by a plain search on games of up to twenty. A day's hints are compared with trying every
move, on lines of 44 ants, and so are a numbered parade's once it can't last. Its other hints are
only tried on sample games. Which hints are free is compared with a plain stack of games.

**Days.** A day's count of ants and its target are compared with a model that has none of the game's
code, and following the hints meets the target. A shared result accounts for every leaf that wasn't
delivered, and shows the cost of each way that the scouts find past a target of 2027. Practice is
never saved, and days touch neither the numbered parades nor the best score.

**Tabs.** A tab that's brought up to date has the other's moves, hints and take-backs, and can play
on. It can't take back a move that it never saw. Three tabs at once are compared with plain logs,
both when they share a try and when they try a parade again.

**The page.** Tests read back its figures, keys, taps, links, list, shared text, calendar, replay
and saves, and sample the pixels of the leaves, the badges and the garden. The picture comes back by
itself when Chromium restarts its graphics. The rest of the picture was checked by eye, and nobody
has listened to the sound.

## Working on it

    stet test              # The page's tests need Chromium.
    stet test --scripts    # This adds test/graphics_restart.py, which needs Python 3.10.
    stet prove
    stet release           # This writes the site to site/dist.

**test/graphics_restart.py always turns off Chromium's sandbox,** because Chromium won't start with
it as root, which is how tests in a container often run. A page that exploited a bug in Chromium
would then have your permissions, so the script opens only the built site, with an empty profile.

The code is in site/src.

| Where | What's there |
|-|-|
| rules/ | The game, the scouts and their claims, with the longer lemmas in rules/proofs/ |
| words/ | The word list |
| record, saves, diary | One saved try, the saved numbered parades, and the saved days |
| address, sitting | Which parade the address names, and how a tab loads and saves it |
| session, typing, replay | What a player can do, the word that's being typed, and the replay |
| stage, surface, scene/ | The canvases, and what's drawn on them |
| app, and most of the rest | The views |

A module's tests are beside it. Page tests that span modules are named for their subject: moves,
hints, take_backs, daily_parade, share, reloads, making_room, tries and tabs. They all open and play
the page through helpers.tests. Stet keeps the proofs that took a long search in proofs/, and the
layout of the saves in saved/.

The page uses Stet's look, icons, dialog, toasts, tooltips and list_keys. It leaves out
widgets/shortcuts, which ignores plain keys such as `-` while a text field has the focus. It also
leaves out extra/data_table, since the two parades in the results are lined up by place and have no
columns in common, and Parades is two lists of buttons in a fixed order, with nothing to sort,
filter or select.
