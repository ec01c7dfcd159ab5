# Reviews

## 2027-01-09, at e9771d7

The one bug that it found has been fixed.

### What was tried

All of it was on the built page, in Chromium.

- **The figures,** against a separate model, on 40 generated diaries, half of them freakish: her usual
  18 holes, the savings, the last 5 rounds, and the figures of Progress and of a plan. None differed.
- **The proved rules,** on 153 generated holes after Give the last putts and a reload. The shots,
  scores and gains were right, and no hole that she picked up on was finished.
- **Entry:** odd typed lines, corrections, double clicks and taps at six screen sizes, half-typed and
  impossible dates, far time zones, and odd addresses.
- **Saving:** two tabs, a frozen tab, Back to a cached page, full storage, a damaged saved round, and
  Undo. Backups were cut short, doubled and edited, and had odd ids and dates.
- **Size:** 1,500 rounds and 20 plans restore in a second, and the slowest screen opens in 1.2 s.

### For the owner to decide

README.md names the first six of these, and each could hurt her.

1. **Her worst part of the game can rank last.** In four rounds with six holes each of
   `140t 15s 15s 15r 5g in`, six of `140t 5g in` and six of `140t 5g 2g in`, she misses 48 of 48 bunker
   shots. Bunkers comes last and saves 0.0, since she has no good shot to copy. The screen doesn't give
   that reason, and says that its advice "holds up".
2. **Picking up bends her usual 18 holes both ways.** A round with 17 holes of `380t 140f 12g 2g in`
   and one of `510t+1 x` gives 73.9. Twenty of that same round give 93.0, with 24.95 strokes from that
   tee. The other way, 12 such fours and six of `380t 140f 15s x` give 74.6 and advise approach shots.
   If those six were really `380t 140f 15s 15s 15s 15s 12g 2g in`, it's 96.0 and bunkers.
3. **Give the last putts can record a wrong score, and has no Undo.** A hole that she's still logging at
   `140t 60g` scores 3, with a putt from 60 feet learned as left at 2.
4. **A damaged saved round can be lost for good.** A downloaded backup leaves it out, and restoring an
   older, blank copy replaces it without asking.
5. **A misspelled key in a backup loses data with no warning.** README.md names `penalties`. A
   misspelled `ending` also reopens the hole, and a misspelled `play` drops all of its shots.
6. **Two tabs that save one round within 20 ms** lose one of the two holes, with no message. At 100 ms
   both were kept.
7. **A slow second tap on Next putt given can reopen the hole.** At 390 by 740, log `140t`, type `15g`
   and tap it. Reopen the hole is then under her finger, and takes a tap 0.45 s later, though not one
   0.3 s later. The putt stays, so giving it again scores 4, and not 3.

## 2027-01-09, a second review, at 48258b2

The one bug that it found has been fixed.

### What was tried

All of it was on the released page, in Chromium.

- **Whether the verdicts are true,** and not only computed as described: Progress and the plans, for
  simulated golfers whose skills changed at known times, in 360 seasons of 20 to 50 rounds.
- **Long sessions:** 520 random steps at desktop and phone sizes, against a model of her diary. They
  logged, corrected, inserted, removed, reopened, deleted with Undo, went Back and reloaded. They agreed,
  except that a correction can be lost if she leaves at once and accepts the browser's "Leave site?". In
  120 tries at that, none was lost without the warning.
- **Entry:** a whole round by keyboard, a held Enter, odd corrections, odd course names, plan dates from
  year 1 to 275760, six browser languages, and sorting and paging the list of rounds.
- **Saving:** a diary and a backup from the page as it was at 5f85298, with that version still open in
  another tab. Also closing a tab straight after a hole, clearing the site's data under an open tab,
  and deleting a round whose details another tab has open. Nothing was lost but what was cleared.

### For the owner to decide

README.md names the limit behind each of these, and each could hurt her.

1. **Giving up in bunkers shows as a plan that worked.** Ten rounds each have three holes of
   `140t 15s 5g in`, three of `140t 15s 15s 15s 15g 2g in` and twelve of `140t 15g 2g in`. In ten more,
   the three bad holes are `140t 15s x`. Progress and a bunker plan both say "Improving" and +6.00 a
   round, and the plan says "Missed 0 of 30". That screen doesn't mention the holes that she picked up on.
2. **A fuller backup is passed over as if it had nothing new.** She logs two holes on her phone, moves the
   diary to her laptop, and logs the other seven there. Restoring that backup on the phone says "That
   backup has no rounds that you don't", and leaves two holes. If she trusts that and clears the laptop,
   only the file has the other seven.
3. **A line with no letters can turn a pitch into a putt.** `380 140 40 12 2 in` is logged as
   `380t 140f 40g 12g 2g in`, so a 40-yard pitch is learned as the first of three putts. The list of
   shots shows it, but if she doesn't look, her putting takes the blame.
