# Reviews

## 2027-01-07, of 7e88f0c
One bug, and a small one. No run lost a clearance, got a cost wrong, or panicked.

### What was tried
- 18,000 small drafts against a separate brute force, under both stackings, with and without
  shifts: the least cost, the least shifts, each clearance's figures, conflicts, ties and line order.
- 30,000 drafts of up to 40 dimensions, with curves to 10 mm, costs to a billion and shifts to 10 m.
  Those that ran quickly were also compared with `--effort 0`, with shuffled lines, and with a
  clearance really dropped.
- The limits in inches of all of those, in exact integers, for every choice of sides. About 100,000
  more drafts with tight statistical clearances, to see what gets narrowed.
- Chains of 2,000 dimensions, and 1,000 pins on shared housings. The slowest took 19 seconds.
- Odd numbers and names, bad options, a folder, a full disk, and a report fed back in as a draft.

### Bug: in inches, a frozen dimension is narrowed when it needn't be
README.md says "Within a side, the widest go first and the frozen ones last", and NOTES.md that a
frozen one is narrowed "if need be". The clearance is still kept, but the table takes tolerance from
an earlier edition's dimension for nothing, and so rejects parts that were good. It happened to
about 1 in 1,000 of the tight statistical drafts that were drawn to look for it.

**It goes before a wider dimension that isn't frozen.** With `--inches`:

    stacking statistical
    curve turned 5um=0.90 10um=0.52 25um=0.24 50um=0.14
    dimension recess from socket.face to socket.step frozen 1.29mm 1.31mm
    dimension depth from socket.step to socket.floor nominal 5.4mm curve turned
    clearance reach from socket.face to socket.floor min 6.67mm max 6.73mm

| | `recess`, frozen | `depth` | `reach`, in mm |
|-|-|-|-|
| Just rounded inward | 0.0508 to 0.0515 | 0.2115 to 0.2137 | 6.6699 to 6.7286, too low |
| Right | 0.0508 to 0.0515 | **0.2116** to 0.2137 | 6.6724 to 6.7286 |
| Printed | **0.0509** to 0.0515 | 0.2115 to 0.2137 | 6.6716 to 6.7295 |

**It's narrowed as well as another, though that one is enough.** With the same first two lines:

    dimension a from plug.0 to plug.1 frozen 4.2mm 4.6mm
    dimension b from plug.1 to plug.2 nominal 4.9mm curve turned
    dimension c from plug.2 to plug.3 frozen 8.39mm 8.41mm
    clearance g from plug.0 to plug.3 min 17.495mm max 17.905mm

The program narrows `b` to 0.1913 to 0.1945, and `a` to 0.1654 to **0.1810**. `a` should keep 0.1654
to **0.1811**, since with just `b` narrowed, `g` is 17.4976 to 17.9049 mm.

### For the owner to decide
README.md or NOTES.md allows each of these, so they aren't counted as bugs.
- **Limits in inches can be tighter than the curve allows, or much dearer, with no warning.** Under
  either stacking, `nominal 1.27mm` on the curve `2um=1.4` gets 0.0500 to 0.0500, which nobody can
  make. `nominal 8mm` on `10um=5 19um=5 20um=1` gets ±0.020 mm for a cost of 1, but 0.3142 to 0.3157
  in is ±0.01905 mm, where the curve gives 4.8. Should such rows be marked, or say `mm only`?
- **Statistical narrowing can take all of an ordinary tolerance.** Here `depth` gets ±0.016 mm, which
  holds 13 four-place sizes, and its row says `mm only`, with no reason given. Other drafts lost half
  of a tolerance or more. README.md calls the limits in inches "slightly tighter". Should a
  narrowed row be marked? With the same first two lines:

      dimension depth from socket.0 to socket.1 nominal 8.7mm curve turned
      dimension a from plug.0 to plug.1 frozen 0.34mm 0.64mm
      dimension b from plug.1 to plug.2 frozen 0.62mm 1.12mm
      mate plug.0 socket.0
      clearance gap from plug.2 to socket.1 min 7.048mm max 7.632mm

- **A maker who mixes the two tables within one side can miss a statistical clearance.** In a fifth
  or so of the tight drafts, making one dimension in mm and the rest in inches did, by 0.01 µm in the
  one that was worked out. The report doesn't say that a side has to keep to one table.

## 2027-01-07, of a695e8b
A second look, where the first didn't go. One more bug, in the ranking. No run lost a clearance, got
a total wrong, or panicked. Inches weren't tried again, and the bug in them above is still there.

### What was tried
- 18,500 drafts of 5 to 11 dimensions, many with most of them shifting by up to 200 µm, against a
  separate exact solver, at efforts 0 and 1: the cost and its gap, each clearance's figures and their
  margins, who's left out of the ranking, the least shifts, evening out and ties.
- 9,800 drafts of 14 to 28 dimensions, against the same draft said another way (renamed, clearances
  reversed, a min and a max on separate lines), and against a next edition that freezes half of the
  printed limits. 2,200 conflicts among them were each real, with no clearance to spare.
- The ranking of up to 1,000 pins on a body that shifts, against really dropping a clearance.
- 54 large drafts for speed: 500 dimensions on 10 mm curves, pitches that add up, and a clearance
  between every two of 50 pins. The slowest took 10 seconds, and the largest 560 MB.
- Odd text: other ways to write a number, invisible characters, names that look alike, `#` inside a
  name, UTF-16, the same draft twice, and one that's cut short.

### Bug: the report says that no one clearance accounts for the cost, when one does
It happens in a draft with a `shift` and some hundreds of linked clearances, at the usual effort.
Take these lines, and repeat the last two for N from 1 to 500:

    curve turned 5um=0.90 10um=0.52 25um=0.24 50um=0.14
    curve molded 10um=50 20um=20 100um=5
    dimension body from plug.face to plug.seat nominal 8mm curve molded shift -200um 200um
    clearance reach from plug.face to plug.seat min 7.98mm
    clearance fit from plug.face to plug.seat max 8.02mm
    dimension pinN from plug.seat to plug.tipN nominal 3mm curve turned
    clearance tipN from plug.face to plug.tipN min 10.8mm max 11.2mm

**The right answer** ranks `reach` and `fit`, each with 12.1875 saved if dropped. Deleting either
line takes the total from 90.0000 to 77.8125, and `--effort 30` prints just that, in 6 seconds.
README.md says that a clearance is ranked if either figure shows, and that a search that's cut short
marks its unsettled figures with `~`.

**The program** prints no ranking, no `~` and no hint that more effort would help. It ends:

    total  90.0000
    That is the least possible cost.

    No one clearance accounts for the cost.

NOTES.md lets a ranking that's cut short go by the figures that were found. But nothing here says
that it was cut short, so the group is told, as a fact, that no one clearance is worth relaxing. It's
the same with 350 pins, though not with 300, and with 500 at `--effort 3`.

At `--effort 0`, four lines are enough. This ends with the same two sentences, though deleting `fit`
takes the total from 0.5200 to 0.1400:

    curve turned 5um=0.90 10um=0.52 25um=0.24 50um=0.14
    dimension pin from plug.0 to plug.tip nominal 8mm curve turned shift -100um 100um
    clearance reach from plug.0 to plug.tip min 7.99mm
    clearance fit from plug.0 to plug.tip max 8.01mm

### For the owner to decide
README.md or NOTES.md allows each of these, so they aren't counted as bugs.
- **A ranking that's cut short can leave out the dearest clearances altogether.** Give the draft
  above 250 pins, each with `min 10.9mm max 11.1mm`. Just `reach` and `fit` save anything, 2.8125
  each, but the table lists the 250 tips at `~0.0000`, and not those two. Its last line only warns of
  the figures marked `~`. Should it list every clearance whose saving is unsettled?
- **A size can move though the same cost can be had without moving it.** That was so in 27 of 1,882
  drawn drafts where something shifted. Here `nose` shifts by -0.001 and `barrel` by +0.005, for
  0.4080. Take the `shift` off `nose`, and `barrel` shifts by +0.004, also for 0.4080. The shifts are
  only the least for the printed tolerances. Since a move means new drawings, should a tie in cost
  go to the tolerances that need less shifting?

      curve turned 5um=0.90 10um=0.52 25um=0.24 50um=0.14
      dimension nose from plug.0 to plug.1 nominal 3.68mm curve turned shift -200um 0um
      dimension barrel from plug.1 to plug.2 nominal 3.431mm curve turned shift -100um 100um
      clearance front from plug.0 to plug.1 max 3.713mm
      clearance whole from plug.0 to plug.2 min 7.047mm max 7.184mm

- **A mistyped surface in a mate can hide a loop.** These parts can't go together, and with
  `socket.1` in the last line they're refused. With the letter in `socket.l`, they get their report.
  Should a mate be refused, or warned of, if no other line names one of its surfaces?

      dimension a from plug.0 to plug.1 frozen 8mm 8.1mm
      dimension b from socket.0 to socket.1 frozen 7mm 7.1mm
      mate plug.0 socket.0
      mate plug.1 socket.l
