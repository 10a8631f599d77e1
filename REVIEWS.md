# Reviews

Bugs 1 to 4 have since been dealt with, and so have the parades with no move in them. README.md gives
the other points under Limits.

## 9 January 2027, at bd36bea

I played the built page in Chromium, from 320 to 1,920 pixels wide. I tried take-backs, hints and Try
again with two tabs, double clicks, a held Enter, odd letters and addresses, midnight, full storage,
a parade of 1,000 words, and 450 random steps with reloads among them. I searched every day of 2027
for a way past its target, and looked through the word list for missing words and made-up endings.
There are two bugs.

### 1. A day's target can be beaten with no drop and no coarse word

**Input.** Open `/?day=2027-01-19`, on or after 18 January. Its target is 653. Send ROB, AMOK, KEPT,
ROCKET, SPICE, SHELTERS, MOGUL, ODE, MONKEY, CRICKET, DRIP, TOT, DUCK and SOFTEN. One ant is left.
Press Finish.

**The right answer.** A result with no drop and no coarse word is never above the target. README.md
says that the target is "the most points that can be scored with no drop and no coarse word". The
daily parade's ticket (10d4f9e) has it as a rule that must hold: "no way with neither a drop nor a
coarse word scores more".

**What it did.** It ends with 678 points, 68 delivered and 0 dropped, and says "Your 678 points beat
the target of 653." Share copies "678 of 653 points, 0 hints", with fourteen 🍃 and no 🍂. So a friend
sees a flawless parade that beats anyone who delivered every leaf.

The search found such a way on 20 of 2027's 365 days, each stopping one to four ants short. The next
are 29 January (653 against 638) and 6 February (772 against 757). The widest gap is 40 points, as on
25 March. The same ticket also defines the target as the most for "delivering every leaf", so the
owner may have to say which of its two rules gives way.

### 2. A tab that was left on a numbered parade's first try can erase the second

**Input.** On parade 11, send DUCK, GARDEN and SUNRISE, and finish. Leave that tab on its results. In
a second tab, open `/?parade=11`, press Try again, send DUCK and GARDEN for 36 points, and close the
tab. Press Try again in the first tab.

**The right answer.** The first tab is brought up to date, at 36 points. README.md says that Try again
replaces "the finished try", and that a tab is brought up to date if its parade has gone on in another.

**What it did.** It erased the unfinished second try, and said nothing. Parade 11 has 0 points, also
after a reload. This needs the second try to have begun as the first did, as a second try often will.

**A move does it too.** On parade 11, send DUCK and GARDEN, and open it in a second tab. In the first
tab, send SUNRISE and take it back, three times over. Finish, press Try again, and send DUCK. Now send
SUNRISE in the second tab. It should be brought up to date, at 6 points. Instead the finished first try
goes on, at 99 points, with "Take back (3)" though it has used all three. The first tab's next move
then replaces its second try with that one.

### For the owner to decide

Each of these was seen. README.md or the last closing note allows it, but it could hurt a player.

- **A tab that still has the page from before take-backs changes other days' results.** I finished
  1 March with "22 of 535 points, 0 hints, 1 taken back", and then sent one word on 28 February in such
  a tab. Share for 1 March now says "22 of 535 points, 0 hints".
- **With storage full, a reload undoes a day's result and gives its take-backs back.** After PIANO on
  1 March, I filled the storage, took back three moves and finished. A reload had the day unfinished,
  at 10 points, with "Take back (3)". The page did say that it couldn't save.
- **Parades with no move in them push out one that was played.** Leave parade 11 unfinished at 99
  points, and press New parade twelve times without playing. Parade 11 starts afresh.
- **Two tabs that save at the same instant can lose a move,** even on different days. It took a script
  to do that.

## 9 January 2027, a second look, at 76c21cb

The code is the same as above, so I tried other things in the built page in Chromium: the Back button,
five languages and time zones, blocked storage, composed text, taps on a scrolled page, a phone on its
side, double clicks through a dialog, high contrast, ten years of saved days, a restart of the graphics
process and a killed browser. I searched the word list for slurs and obscene words. I also compared the
rules with a model that has none of their code, on 599 whole games and 2,060 hints. The scores, drops
and better parades all agreed. There are two more bugs, and neither loses a save.

### 3. The picture stays broken after the browser restarts its graphics

**Input.** Open parade 11 on a screen of 390 by 800, with two device pixels to the pixel, and send
DUCK. Then restart the browser's graphics process, as a driver's reset or a phone that's short of
memory can. I sent DevTools' `Browser.crashGpuProcess` to a Chromium that was started with
`--use-angle=swiftshader --enable-unsafe-swiftshader --ignore-gpu-blocklist --enable-gpu-rasterization`.

**The right answer.** The picture comes back as it was. The browser gives both canvases back by itself,
and they're the only place where a player can see the letters.

**What it did.** The forest and the soil were gone. The ants were drawn at half size, behind the
scoreboard's figures, which hid some of their letters, and tapping them did nothing. The garden was
behind the word's field. It was still so 20 seconds after the next word, and resizing the window mended
it. With one device pixel to the pixel, just the forest and the soil are lost.

### 4. A numbered parade's hint can miss the most points, when points are all that's left

**Input.** On parade 343, send MUTED, ERAS, SAIL, FAN, PRO, MEH and YES, drop a leaf, and send BRO,
TOES, RARER, HOB, INCH, EAT, AGOG and NET. That's 116 points and nine drops, and no way lasts more than
15 places. Take a hint.

**The right answer.** LOWER, since CAKE can follow it, for 162 points. README.md says that if the parade
can't last, a hint "plays for points", and b684690 says that it begins the way "that scores the most".

**What it did.** It used up a hint on LOWED. No word fits after that, so the parade ends at 156.

This is rare and small. It happened in 3 of those 2,060 hints, each of which was taken where the parade
couldn't last. The worst cost 9 points.

### For the owner to decide

- **A browser that's killed can undo a day's result, without a word.** README.md takes it that the
  browser keeps each save, but doesn't name this case. On 9 January I sent ARK, BATH and DIRT, took one
  back, sent DIRT, SKY and BRA, and finished with 60 points, at three seconds a step. I killed Chromium
  20 seconds later. It reopened with the day unfinished, at 15 points, and with "Take back (3)".
- **In a light high-contrast theme, Parades and How to play can hardly be seen.** With forced colors, in
  a window 900 pixels wide, they're black icons on the dark green of the forest.
