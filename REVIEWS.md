# Reviews

## 2027-01-09, at e9771d7

One bug was found. It loses saved holes, but needs a failed save and a second tab.

### What was tried

All of it was on the built page, in Chromium.

- **The figures,** against a separate model, on 40 generated diaries, half of them freakish: her usual
  18 holes, the savings, the last 5 rounds, and the figures of Progress and of a plan. None differed.
- **The proved rules,** on 153 generated holes after Give the last putts and a reload. The shots,
  scores and gains were right, and no hole that she picked up on was finished.
- **Entry:** odd typed lines, corrections, double clicks and taps at six screen sizes, half-typed and
  impossible dates, far time zones, and odd addresses.
- **Saving:** two tabs, a frozen tab, Back to a cached page, full storage, a damaged saved round, and
  Undo. Backups were cut short, doubled and edited, and had odd ids and dates.
- **Size:** 1,500 rounds and 20 plans restore in a second, and the slowest screen opens in 1.2 s.

### Bug: after a failed save, a tab erases the holes that another tab has saved since

1. She has nine-hole rounds at Heath and at Oak. Heath's first hole is `140t 15g 2g in`.
2. The browser's storage is full. In tab A she logs Heath's second hole as `140t 3g in`, and is told
   "Your changes couldn't be saved on this device." She leaves the tab open.
3. She makes room and opens tab B, where that hole is missing. She logs holes 2 to 9, each as
   `380t 140r 12g 2g in`. After a reload, the round scores 35.
4. Later, in tab A, she opens the round at **Oak** and logs `140t in`.

**The right answer:** Heath keeps holes 3 to 9. They were saved, and tab A never touched them. README.md
lets a later save win only when two tabs change a round "at the same moment", and step 4 is a later
change to another round.

**What it did:** Heath's card went from `3 4 4 4 4 4 4 4 4` to `3 2` and seven blank holes, and stayed
so after a reload. Neither tab said that anything was lost, and there's no Undo. Until then, tab A went
on showing its old card. Logging a hole of Heath in step 4 erases the others too.

To fill the storage, call DevTools' `Storage.overrideQuotaForOrigin` with a `quotaSize` of 1, and wait
33 seconds before step 2. Call it with no size to make room.

### For the owner to decide

README.md names the first seven of these, and each could hurt her.

1. **Her worst part of the game can rank last.** In four rounds with six holes each of
   `140t 15s 15s 15r 5g in`, six of `140t 5g in` and six of `140t 5g 2g in`, she misses 48 of 48 bunker
   shots. Bunkers comes last and saves 0.0, since she has no good shot to copy. The screen doesn't give
   that reason, and says that its advice "holds up".
2. **Picking up bends her usual 18 holes both ways.** A round with 17 holes of `380t 140f 12g 2g in`
   and one of `510t+1 x` gives 73.9. Twenty of that same round give 93.0, with 24.95 strokes from that
   tee. The other way, 12 such fours and six of `380t 140f 15s x` give 74.6 and advise approach shots.
   If those six were really `380t 140f 15s 15s 15s 15s 12g 2g in`, it's 96.0 and bunkers.
3. **Give the last putts can record a wrong score, and has no Undo.** With `140t 15g` logged and
   `8g 4g in` typed but not entered, it drops the typing and scores 3, and not 4. A hole that she's
   still logging at `140t 60g` also scores 3, with a putt from 60 feet learned as left at 2.
4. **It skips `140t 15g x`,** and says so. This is the open question at the top of README.md.
5. **A damaged saved round can be lost for good.** A downloaded backup leaves it out, and restoring an
   older, blank copy replaces it without asking.
6. **A misspelled key in a backup loses data with no warning.** README.md names `penalties`. A
   misspelled `ending` also reopens the hole, and a misspelled `play` drops all of its shots.
7. **Two tabs that save one round within 20 ms** lose one of the two holes, with no message. At 100 ms
   both were kept.
8. **A slow second tap on Next putt given can reopen the hole.** At 390 by 740, log `140t`, type `15g`
   and tap it. Reopen the hole is then under her finger, and takes a tap 0.45 s later, though not one
   0.3 s later. The putt stays, so giving it again scores 4, and not 3.
9. **Undo can replace a fuller copy.** Delete a round, restore a backup with more of its holes, and press
   Undo within its ten seconds. The shorter copy comes back in its place.
