# Reviews

## 9 January 2027, at bd36bea

I played the built page in Chromium, from 320 to 1,920 pixels wide. I tried take-backs, hints and Try
again with two tabs, double clicks, a held Enter, odd letters and addresses, midnight, full storage,
a parade of 1,000 words, and 450 random steps with reloads among them. I searched every day of 2027
for a way past its target, and looked through the word list for missing words and made-up endings.
There are two bugs.

### 1. A day's target can be beaten with no drop and no coarse word

**Input.** Open `/?day=2027-01-19`, on or after 18 January. Its target is 653. Send ROB, AMOK, KEPT,
ROCKET, SPICE, SHELTERS, MOGUL, ODE, MONKEY, CRICKET, DRIP, TOT, DUCK and SOFTEN. One ant is left.
Press Finish.

**The right answer.** A result with no drop and no coarse word is never above the target. README.md
says that the target is "the most points that can be scored with no drop and no coarse word". The
daily parade's ticket (10d4f9e) has it as a rule that must hold: "no way with neither a drop nor a
coarse word scores more".

**What it did.** It ends with 678 points, 68 delivered and 0 dropped, and says "Your 678 points beat
the target of 653." Share copies "678 of 653 points, 0 hints", with fourteen 🍃 and no 🍂. So a friend
sees a flawless parade that beats anyone who delivered every leaf.

The search found such a way on 20 of 2027's 365 days, each stopping one to four ants short. The next
are 29 January (653 against 638) and 6 February (772 against 757). The widest gap is 40 points, as on
25 March. The same ticket also defines the target as the most for "delivering every leaf", so the
owner may have to say which of its two rules gives way.

### 2. A tab that was left on a numbered parade's first try can erase the second

**Input.** On parade 11, send DUCK, GARDEN and SUNRISE, and finish. Leave that tab on its results. In
a second tab, open `/?parade=11`, press Try again, send DUCK and GARDEN for 36 points, and close the
tab. Press Try again in the first tab.

**The right answer.** The first tab is brought up to date, at 36 points. README.md says that Try again
replaces "the finished try", and that a tab is brought up to date if its parade has gone on in another.

**What it did.** It erased the unfinished second try, and said nothing. Parade 11 has 0 points, also
after a reload. This needs the second try to have begun as the first did, as a second try often will.

**A move does it too.** On parade 11, send DUCK and GARDEN, and open it in a second tab. In the first
tab, send SUNRISE and take it back, three times over. Finish, press Try again, and send DUCK. Now send
SUNRISE in the second tab. It should be brought up to date, at 6 points. Instead the finished first try
goes on, at 99 points, with "Take back (3)" though it has used all three. The first tab's next move
then replaces its second try with that one.

### For the owner to decide

Each of these was seen. README.md or the last closing note allows it, but it could hurt a player.

- **A tab that still has the page from before take-backs changes other days' results.** I finished
  1 March with "22 of 535 points, 0 hints, 1 taken back", and then sent one word on 28 February in such
  a tab. Share for 1 March now says "22 of 535 points, 0 hints".
- **With storage full, a reload undoes a day's result and gives its take-backs back.** After PIANO on
  1 March, I filled the storage, took back three moves and finished. A reload had the day unfinished,
  at 10 points, with "Take back (3)". The page did say that it couldn't save.
- **Parades with no move in them push out one that was played.** Leave parade 11 unfinished at 99
  points, and press New parade twelve times without playing. Parade 11 starts afresh.
- **Two tabs that save at the same instant can lose a move,** even on different days. It took a script
  to do that.
