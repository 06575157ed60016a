# Reviews

## 2027-01-07, of 7e88f0c
One bug, and a small one. No run lost a clearance, got a cost wrong, or panicked.

### What was tried
- 18,000 small drafts against a separate brute force, under both stackings, with and without
  shifts: the least cost, the least shifts, each clearance's figures, conflicts, ties and line order.
- 30,000 drafts of up to 40 dimensions, with curves to 10 mm, costs to a billion and shifts to 10 m.
  Those that ran quickly were also compared with `--effort 0`, with shuffled lines, and with a
  clearance really dropped.
- The limits in inches of all of those, in exact integers, for every choice of sides. About 100,000
  more drafts with tight statistical clearances, to see what gets narrowed.
- Chains of 2,000 dimensions, and 1,000 pins on shared housings. The slowest took 19 seconds.
- Odd numbers and names, bad options, a folder, a full disk, and a report fed back in as a draft.

### Bug: in inches, a frozen dimension is narrowed when it needn't be
README.md says "Within a side, the widest go first and the frozen ones last", and NOTES.md that a
frozen one is narrowed "if need be". The clearance is still kept, but the table takes tolerance from
an earlier edition's dimension for nothing, and so rejects parts that were good. It happened to
about 1 in 1,000 of the tight statistical drafts that were drawn to look for it.

**It goes before a wider dimension that isn't frozen.** With `--inches`:

    stacking statistical
    curve turned 5um=0.90 10um=0.52 25um=0.24 50um=0.14
    dimension recess from socket.face to socket.step frozen 1.29mm 1.31mm
    dimension depth from socket.step to socket.floor nominal 5.4mm curve turned
    clearance reach from socket.face to socket.floor min 6.67mm max 6.73mm

| | `recess`, frozen | `depth` | `reach`, in mm |
|-|-|-|-|
| Just rounded inward | 0.0508 to 0.0515 | 0.2115 to 0.2137 | 6.6699 to 6.7286, too low |
| Right | 0.0508 to 0.0515 | **0.2116** to 0.2137 | 6.6724 to 6.7286 |
| Printed | **0.0509** to 0.0515 | 0.2115 to 0.2137 | 6.6716 to 6.7295 |

**It's narrowed as well as another, though that one is enough.** With the same first two lines:

    dimension a from plug.0 to plug.1 frozen 4.2mm 4.6mm
    dimension b from plug.1 to plug.2 nominal 4.9mm curve turned
    dimension c from plug.2 to plug.3 frozen 8.39mm 8.41mm
    clearance g from plug.0 to plug.3 min 17.495mm max 17.905mm

The program narrows `b` to 0.1913 to 0.1945, and `a` to 0.1654 to **0.1810**. `a` should keep 0.1654
to **0.1811**, since with just `b` narrowed, `g` is 17.4976 to 17.9049 mm.

### For the owner to decide
README.md or NOTES.md allows each of these, so they aren't counted as bugs.
- **Limits in inches can be tighter than the curve allows, or much dearer, with no warning.** Under
  either stacking, `nominal 1.27mm` on the curve `2um=1.4` gets 0.0500 to 0.0500, which nobody can
  make. `nominal 8mm` on `10um=5 19um=5 20um=1` gets ±0.020 mm for a cost of 1, but 0.3142 to 0.3157
  in is ±0.01905 mm, where the curve gives 4.8. Should such rows be marked, or say `mm only`?
- **Statistical narrowing can take all of an ordinary tolerance.** Here `depth` gets ±0.016 mm, which
  holds 13 four-place sizes, and its row says `mm only`, with no reason given. Other drafts lost half
  of a tolerance or more. README.md calls the limits in inches "slightly tighter". Should a
  narrowed row be marked? With the same first two lines:

      dimension depth from socket.0 to socket.1 nominal 8.7mm curve turned
      dimension a from plug.0 to plug.1 frozen 0.34mm 0.64mm
      dimension b from plug.1 to plug.2 frozen 0.62mm 1.12mm
      mate plug.0 socket.0
      clearance gap from plug.2 to socket.1 min 7.048mm max 7.632mm

- **A maker who mixes the two tables within one side can miss a statistical clearance.** In a fifth
  or so of the tight drafts, making one dimension in mm and the rest in inches did, by 0.01 µm in the
  one that was worked out. The report doesn't say that a side has to keep to one table.
