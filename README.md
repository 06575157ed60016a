# Connector Tolerance Allocator

`tolerances` shares manufacturing tolerance among a connector's dimensions at least cost, so that
plugs and sockets from different makers still fit. You give it a draft of the standard. It finds the
chain of dimensions behind each clearance, and prints the limits, each side's share of the cost, and
the clearances that are most expensive to keep.

    stet build -o tmp/tolerances
    tmp/tolerances examples/coax.draft
    tmp/tolerances examples/coax.draft --stacking statistical

The first run prints:

```
Limits in mm, under worst-case stacking
dimension   side      low   high  tolerance    cost
nose        plug    1.860  1.940     ±0.040  0.2267
pin-length  plug    2.475  2.525     ±0.025  0.2400
recess      socket  1.980  2.030     frozen
setback     socket  0.060  0.140     ±0.040  0.2267
depth       socket  2.475  2.525     ±0.025  0.2400
barrel      plug    4.560  4.580     ±0.010  0.3500
bore        socket  4.590  4.630     ±0.020  0.3333

Clearances in mm, checked with those limits
clearance   required        at worst        chain
air-gap     0.020 to 0.200  0.040 to 0.170  -nose (plug.shoulder = socket.face) +recess
tip-gap     at least 0.050  0.050 to 0.360  -pin-length -nose (plug.shoulder = socket.face) +recess +setback +depth
engagement  at least 2.000  2.165 to 2.425  -setback -recess (socket.face = plug.shoulder) +nose +pin-length
slide       0.010 to 0.080  0.010 to 0.070  -barrel (plug.left = socket.left) +bore

Shares of the cost
side      cost  share
plug    0.8167  50.5%
socket  0.8000  49.5%
total   1.6167
That is the least possible cost.

Clearances that are most expensive to keep
clearance   saved if dropped  cost by itself
tip-gap               0.5267          0.5733
slide                 0.3333          0.3333
engagement            0.0000          0.0467
air-gap               0.0000          0.0400
```

A clearance's *cost by itself* is what it would add if it were the only one. Here `engagement` saves
nothing if it's dropped, because `tip-gap` holds the same dimensions tighter.

## Writing a draft
Each line is one statement, in any order, and `#` begins a comment.

```
stacking worst-case
curve turned 5um=0.90 10um=0.52 25um=0.24 50um=0.14
dimension pin from plug.shoulder to plug.tip nominal 8mm curve turned
dimension bore from socket.face to socket.floor frozen 8.07mm 8.13mm
mate plug.shoulder socket.face
clearance tip-gap from plug.tip to socket.floor min 50um max 0.2mm
```

- **A length** has its unit, `mm` or `um` (or `µm`), and is a whole number of micrometers, up to 1
  km.
- **A surface** is written `side.name`. A side is a part that one maker produces.
- **`stacking`** is `worst-case`, the default, where tolerances add up, or `statistical`, where
  their squares do. Statistical stacking lets a few unlucky pairs miss a clearance, so its report
  also shows each gap at worst.
- **`curve`** gives the cost of one dimension at each ± tolerance, from 1 µm to 10 mm. The cost runs
  straight between the points, and can't rise as the tolerance loosens. It has up to four decimal
  places, and is at most a billion. No tolerance outside the points is used. For a change of
  process, write a step, as in `10um=5 19um=5 20um=1`.
- **`dimension`** says how far its `to` surface lies beyond its `from` surface, on the same side.
  Measure all of an axis in one direction, and use a negative length to go back. A `frozen` one has
  the low and high limits from an earlier edition. One with a curve may end with a `shift`, as
  below.
- **`mate`** says that surfaces on two sides touch once they're assembled. Writing the same two
  again, in either order, is a mistake.
- **`clearance`** says how far its `to` surface has to lie beyond its `from` surface. It has a
  `min`, a `max` or both. A negative one is an interference fit.

A dimension is *on a loop* if other dimensions or mates, or both, also join its two surfaces. Such
parts may not go together, so the draft is refused, even if the sizes agree or are frozen. Each
dimension on a loop is listed, once there's no bad line or refused clearance to report. A loop of
mates alone is accepted where no clearance crosses it.

A mistyped surface in a mate can hide a loop. So after a report, standard error has a warning for
each surface that one mate names and no other statement does, in the order written. The report and
the exit code are the same as without it.

    tolerances: line 4: warning: no other line names socket.l

A low limit may be zero or less, since a draft can't tell a wall from an offset. To guard a wall,
put a clearance across it. Here `wall` gets 0.040 to 0.160, while `offset` gets -0.410 to 0.610:

```
curve molded 10um=2 510um=1
dimension wall from plug.inside to plug.outside nominal 0.1mm curve molded
dimension offset from plug.face to plug.rim nominal 0.1mm curve molded
clearance solid from plug.inside to plug.outside min 40um
```

## Shifting a size
A dimension with a curve may end with `shift LOW HIGH`, two lengths whose range includes zero. Its
limits are then centered on its nominal plus a shift in that range, in whole micrometers. Shifting
is free, and shifts and tolerances are chosen together. So a fit can be drafted at one basic size:

```
curve ground 2um=1.40 5um=0.62 10um=0.35 20um=0.25
curve turned 5um=0.90 10um=0.52 25um=0.24 50um=0.14
dimension pin from plug.left to plug.right nominal 4.6mm curve ground shift -100um 0um
dimension bore from socket.left to socket.right nominal 4.6mm curve turned shift 0um 100um
mate plug.left socket.left
clearance slide from plug.right to socket.right min 10um max 80um
```

The report's first table gains a column:

```
dimension  side      low   high  tolerance    cost   shift
pin        plug    4.545  4.565     ±0.010  0.3500  -0.045
bore       socket  4.575  4.625     ±0.025  0.2400   0.000
```

A shift's range holds the center of the limits, so this bore may still be made below 4.6 mm. To keep
its low limit at or above the basic size, put a clearance across just that dimension:

```
clearance basic from socket.left to socket.right min 4.6mm
```

Now `bore` gets 4.600 to 4.650, and `pin` gets 4.570 to 4.590, for the same cost.

Moving a size means new drawings, so:
- If shifting doesn't lower the cost, the limits are those that the draft gets without any `shift`.
- Of all the shifts that keep the clearances with the printed tolerances, those that add up to the
  least are printed, ignoring signs. Where that ties, the dimension whose name comes first shifts
  least, then the next, and so on. That's why `pin` took the whole shift above.

A clearance is refused only if no allowed shifts and tolerances keep it, and the message then says
how far its chain can shift. But clearances can pull a size in opposite directions. If each can be
kept, but not all at once, the draft is refused with a set of them that can't be kept together, but
could be without any one:

    tolerances: these clearances can't be kept together: tip-gap, engagement

*Saved if dropped* and *cost by itself* are each worked out with the shifts chosen afresh. Two
clearances may cost nothing by themselves and much together, so a clearance is ranked if either
figure shows. If none does, though together they add to the cost, the report ends with `No one
clearance accounts for the cost.`

At any effort, a clearance is only left out of the ranking if both figures are known to be too small
to show. So a search that's cut short may list some at `~0.0000`, which could be the dearest of all.
Where dozens or hundreds of clearances are linked, those that seem dearest get extra work.

## Limits in inches
With `--inches`, the report gains one table and its notes after the limits in mm, and is otherwise
the same. Drafts and clearances stay in mm. For examples/coax.draft it's:

```
The same limits in inches
dimension   side       low    high
nose        plug    0.0733  0.0763
pin-length  plug    0.0975  0.0994
recess      socket  0.0780  0.0799
setback     socket  0.0024  0.0055
depth       socket  0.0975  0.0994
barrel      plug    0.1796  0.1803
bore        socket  0.1808  0.1822
```

An inch is exactly 25.4 mm. Every clearance is kept whichever sides are made to this table, so it
may differ from a conversion by hand:
- **Limits round inward,** the low one up and the high one down, frozen and shifted ones too. `nose`
  starts at 0.07323 in, and a part of 0.0732 in would be outside its limits in mm.
- **Limits that are 5 µm apart or less** may round to a single size. At 2 µm or less there may be no
  four-place size between them, and then the row says `mm only`. Make that dimension to its limits
  in mm.
- **Under statistical stacking, a limit may give up more.** Rounding moves a dimension's center by
  up to 1.27 µm, which a tight clearance may not have to spare. Dimensions in its chain are then
  narrowed by 0.0001 in at a time, and one that runs out says `mm only`. This takes each side to be
  made wholly to one table, apart from such rows, and errs on the safe side where several are in one
  chain.
- **Frozen dimensions are narrowed last.** If a clearance's chain lies on one side, and shares no
  dimension with another clearance, a frozen one is only narrowed if no narrowing of the others,
  short of `mm only`, can keep the clearance. That may leave another a single size. **For any other
  chain,** the side's other dimensions are still tried first, but not in every way, so a frozen one
  may be narrowed though that could have been avoided.

The costs and shares are those of the limits in mm. Those in inches are tighter, so notes under the
table say where that matters, in the draft's order:

    depth is narrowed in inches to keep a clearance.
    pitch is tighter in inches than its curve covers.
    pin costs 4.8000 in inches, and 1.0000 in mm.

The first is for each row that differs from plain inward rounding, and comes ahead of any other for
that dimension. For the others, the tolerance is exactly half the printed width in inches. The
second is for one below its curve's first point. The third is for one that costs more than twice
what it does in mm, with both costs rounded to four places. Frozen and `mm only` rows get neither of
those two.

## Ties
The order of the lines sets the order of the report's rows, and changes no number. Several sets of
limits often cost the same, and then tolerances are evened out where that's free. Names, compared by
code point, settle the ties that are left:
- Of two dimensions that have the same curve, and lie in the chains of just the same clearances, the
  one whose name comes first never gets the looser tolerance.
- Of sides that tie for a spare 0.1% when the shares are rounded, the one whose name comes first
  gets it.

Other ties may fall either way, but always the same way for the same names. So **another split
between the sides may cost the same,** and renaming a dimension or a clearance may move the bill. If
only one of two like parts, `bore` and `pin`, can have a cheaper process, `pin` gets it.

## Options and exit codes
- `-` in place of the file reads standard input.
- `--stacking worst-case` or `--stacking statistical` overrides the draft.
- `--inches` also gives the limits in inches, as above.
- `--effort N` lets the search run N times as long. The usual is up to a few seconds. A draft with
  dozens of entangled clearances may need more, above all under statistical stacking. The report
  then says how far above the least its cost may be, and marks unsettled figures with `~`. Hundreds
  of clearances take longer at any effort. A connector with one for each of 1,000 pins takes about
  15 seconds, and it can take a minute or more if their chains are hundreds of dimensions long. With
  shifts, 40 dimensions and 20 clearances still take seconds, though under statistical stacking the
  search is often cut short, typically within 0.1% of the least. Where hundreds of clearances pull
  the shifts both ways, it can take twice as long as without them, and leave a gap of 20% or so.

| Code | Meaning |
|-|-|
| 0 | The report was printed. |
| 1 | Clearances were refused, each by name: they have no chain, have two, or can't be kept. Or else dimensions are on loops, and each is named. Or else some clearances can't be kept together, and they're named. |
| 2 | The options or the draft can't be read. Each bad line is listed. |
| 3 | The report couldn't be written. |

## What's proved, and what isn't
"Limits" here are those in mm, unless it says inches.

The searches for chains, limits and shifts aren't proved. Their answers are **checked on every
run,** in exact integers, by checks that are proved to be right and that no report can bypass. If an
answer ever failed one, the command would stop with a panic, and print no limits. That this never
happens is only tested.
- Each clearance has exactly one chain, and the final, whole-micrometer limits keep it.
- Frozen dimensions keep exactly their limits.
- Every other dimension has a tolerance that its curve covers. It's centered on its nominal, or on a
  whole micrometer that's no further off than its `shift` allows.
- A clearance that needs a shift is only accepted if some allowed limits keep it.
- Clearances that are refused together can't all be kept by any limits that the draft allows.
- A clearance that's refused for having no dimension chain, or two, doesn't have exactly one.

**Proved,** for every run that doesn't panic:
- **The draft is the one that you wrote.** It has one dimension, mate or clearance for each such
  line of the input, with that line's names and numbers. Each dimension's curve has the points that
  were written, and no line is passed over. The stacking is the option's, or else the draft's. This
  starts from each line's words: splitting the text into lines, words and comments is only tested.
- **A draft that can be met is never refused,** at any effort, once it's been read and isn't empty.
  There are just three grounds. The first that applies is given, and no report is printed:
  1. Clearances that have no dimension chain, have two, or can't be kept by any limits that the
     draft allows, shifted or not.
  2. Dimensions that are on loops.
  3. Clearances that can't be kept together, in a draft with a `shift`.

  For the first two, exactly those at fault get a message with their name, in the draft's order. The
  rest of a message, and writing it out, are only tested.
- **The parts can be assembled.** Whatever size each dimension is made to, the surfaces can be
  placed so that every mate touches. A distance that no dimensions give is taken to be free.
- The final check never rejects good limits.
- **The printed limits are the ones that were checked.** The report is printed once, for that draft.
  Its tables hold those limits, their costs and their shifts, each clearance's requirement and
  range, and each side's share. This stops at the tables' cells: a library lines them up, which is
  only tested, as are the written chains and the percentages.
- Under worst-case stacking, any parts within those limits have every clearance once they're mated.
  Under statistical stacking, only the root of the sum of squares is proved to keep each clearance,
  and a given pair of parts may miss it.
- **Limits in inches lie within those in mm,** and their table has a row for each dimension. For the
  same limits in mm, `--inches` adds that table and its notes to the report, and changes nothing
  else.
- A dimension is judged to be narrowed in inches, tighter than its curve covers, or more than twice
  as dear just when it is, and both of its costs are those on its curve. Turning those judgments
  into the notes is only tested.
- Under worst-case stacking, parts that pass in either unit have every clearance. The limits in
  inches then take in every four-place size within those in mm, and a row says `mm only` only if
  there's no such size.
- A dimension's cost is the one on its curve, rounded half up, and is charged to its own side. A
  side's share is the sum of its charges, and the shares add up to the total.

**Only tested:**
- That the cost is the least, or within the gap that's printed, and what each clearance costs to
  keep. The search uses floats, and passes over a saving of less than 0.000001 in each group of
  linked dimensions. If the clearances add a hundred billion or more to the cost, the last decimal
  places may be off.
  - Small drafts, including ones with loops and with surfaces that nothing joins, are compared with
    a model that tries every path, every tolerance and every shift.
  - 480 drafts of 10 to 40 dimensions, with sloping or stepped curves to 100 µm or so, are solved
    again exactly, by another method (test/real_size.stet). That checks the cost, the gap of a
    search that's cut short, and the dearest clearance's figures.
  - So are 24 drafts of 10 to 20 or so dimensions, two of which shift by up to 3 µm
    (test/real_shifts.stet). With more shifts than that, drafts of a real size are only shown to
    keep their clearances, and to cost less than without them (test/many_shifts.stet).
  - Two drafts of about 600 dimensions are solved exactly too, for the cost and the gap
    (test/large.stet).
  - Where many clearances cross on sloping curves, that method only solves small drafts. For a large
    one, under each stacking, the cost is only shown to be within 1.5% of the least, and the
    smaller gap that's printed isn't confirmed.
- That a clearance which is left out of the ranking saves and costs too little to show, at any
  effort. Small drafts are compared with the model. Large ones are only shown to rank first the two
  clearances that hold a shared dimension tight (test/many_pins.stet).
- That a draft never costs more than it would without its shifts, that it keeps those limits unless
  shifting is cheaper, and that the printed shifts are the least.
- That clearances which are refused together could be kept without any one of them, and the message
  that names them.
- That tolerances are evened out where that costs nothing, that names settle ties, and that the
  order of the lines changes no number.
- That under statistical stacking, the limits in inches keep every clearance whichever sides are
  made to them. This isn't checked again on each run. Small drafts are tried with every choice of
  sides.
- That a draft with one side has no limit in inches narrowed, if rounding inward keeps its
  clearances. Where it doesn't, more may be narrowed than is needed.
- That frozen dimensions are narrowed last. Small chains on one side are compared with every way to
  narrow the others.
- That `--inches` changes no limit in mm, message or exit code.
- That just the surfaces which only one mate names get a warning, with that mate's line.
- That a well-written draft is accepted, that a name or a mate can't be declared twice, and how
  mistakes are listed.
