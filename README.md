# Connector Tolerance Allocator

`tolerances` is a command for a working group that is drafting a connector standard. The group has
to decide how far each dimension may stray, and tighter tolerances cost more to make. The command
finds the cheapest limits with which plugs and sockets from different makers still fit.

## A first draft
You describe the connector in a text file, called a draft. This one is examples/pin.draft:

```
# What one dimension costs to make at each ± tolerance.
curve turned 10um=0.52 25um=0.24 50um=0.14

dimension pin from plug.face to plug.tip nominal 4.5mm curve turned
dimension depth from socket.face to socket.floor frozen 4.58mm 4.62mm
mate plug.face socket.face
clearance tip-gap from plug.tip to socket.floor min 50um
```

A plug's pin goes into a hole in a socket, until their faces touch, which is what the `mate` says.
The pin's tolerance is still to be chosen, and its `curve` says what each choice costs. The hole's
depth is *frozen*: an earlier edition of the standard set its limits, and they can't change. The
`clearance` asks for at least 50 µm between the pin's tip and the hole's floor.

Build the command and run it:

    stet build -o tmp/tolerances
    tmp/tolerances examples/pin.draft

It prints this report:

```
Limits in mm, under worst-case stacking
dimension  side      low   high  tolerance    cost
pin        plug    4.470  4.530     ±0.030  0.2200
depth      socket  4.580  4.620     frozen

Clearances in mm, checked with those limits
clearance  required        at worst        chain
tip-gap    at least 0.050  0.050 to 0.150  -pin (plug.face = socket.face) +depth

Shares of the cost
side      cost   share
plug    0.2200  100.0%
socket  0.0000    0.0%
total   0.2200
That is the least possible cost.

Clearances that are most expensive to keep
clearance  saved if dropped  cost by itself
tip-gap              0.0800          0.0800
```

The report has four parts:
- **The limits** are the answer. The pin may stray by 0.030 mm either way.
- **The clearances** are checked again with those limits. A clearance's *chain* is the path of
  dimensions and mates from one of its surfaces to the other, which the command finds for you. This
  one goes back along the pin, across the mate, and down the hole. *Stacking* is how the tolerances
  along a chain are combined. Under worst-case stacking they add up, so the longest pin still clears
  the shallowest hole.
- **The shares** say what each side costs to make. A *side* is a part that one maker produces.
- **The ranking** says which clearances are worth relaxing. It goes by what would be *saved if* a
  clearance were *dropped*. Its *cost by itself* is what it would add if it were the only one.

examples/coax.draft is a larger draft with four clearances. There `engagement` has a cost by itself,
but saves nothing if it's dropped, because `tip-gap` holds the same dimensions tighter.

## Writing a draft
Each line is one statement, in any order, and `#` begins a comment.

```
stacking worst-case
curve turned 5um=0.90 10um=0.52 25um=0.24 50um=0.14
dimension pin from plug.shoulder to plug.tip nominal 8mm curve turned
dimension bore from socket.face to socket.floor frozen 8.07mm 8.13mm
mate plug.shoulder socket.face
clearance tip-gap from plug.tip to socket.floor min 50um max 0.2mm
```

- **A length** has its unit, `mm` or `um` (or `µm`), and is a whole number of micrometers, up to 1
  km.
- **A surface** is written `side.name`.
- **`stacking`** is `worst-case`, the default, where tolerances add up, or `statistical`, where
  their squares do. It applies to the whole draft. Statistical stacking lets a few unlucky pairs
  miss a clearance, so its report also shows each gap at worst.
- **`curve`** gives the cost of one dimension at each ± tolerance, from 1 µm to 10 mm. The cost runs
  straight between the points, and can't rise as the tolerance loosens. It has up to four decimal
  places, and is at most a billion. No tolerance outside the points is used. For a change of
  process, write a step, as in `10um=5 19um=5 20um=1`.
- **`dimension`** says how far its `to` surface lies beyond its `from` surface, on the same side.
  Measure all of an axis in one direction, and use a negative length to go back. A `frozen` one has
  the low and high limits from an earlier edition. One with a curve may end with a `shift`, as
  below.
- **`mate`** says that surfaces on two sides touch once they're assembled. Writing the same two
  again, in either order, is a mistake.
- **`clearance`** says how far its `to` surface has to lie beyond its `from` surface. It has a
  `min`, a `max` or both. A negative one is an interference fit.

A clearance is refused by name if it has no chain, has two, or can't be kept by any limits that the
draft allows. No limits are printed then.

A dimension is *on a loop* if other dimensions or mates, or both, also join its two surfaces. Such
parts may not go together, so the draft is refused, even if the sizes agree or are frozen. Each
dimension on a loop is listed, once there's no bad line or refused clearance to report. A loop of
mates alone is accepted where no clearance crosses it.

A mistyped surface in a mate can hide a loop. So after a report, standard error has a warning for
each surface that one mate names and no other statement does, in the order written. The report and
the exit code are the same as without it.

    tolerances: line 4: warning: no other line names socket.l

A low limit may be zero or less, since a draft can't tell a wall from an offset. To guard a wall,
put a clearance across it. Here `wall` gets 0.040 to 0.160, while `offset` gets -0.410 to 0.610:

```
curve molded 10um=2 510um=1
dimension wall from plug.inside to plug.outside nominal 0.1mm curve molded
dimension offset from plug.face to plug.rim nominal 0.1mm curve molded
clearance solid from plug.inside to plug.outside min 40um
```

## Shifting a size
A dimension with a curve may end with `shift LOW HIGH`, two lengths whose range includes zero. Its
limits are then centered on its nominal plus a shift in that range, in whole micrometers. Shifting
is free, and shifts and tolerances are chosen together. So a fit can be drafted at one basic size:

```
curve ground 2um=1.40 5um=0.62 10um=0.35 20um=0.25
curve turned 5um=0.90 10um=0.52 25um=0.24 50um=0.14
dimension pin from plug.left to plug.right nominal 4.6mm curve ground shift -100um 0um
dimension bore from socket.left to socket.right nominal 4.6mm curve turned shift 0um 100um
mate plug.left socket.left
clearance slide from plug.right to socket.right min 10um max 80um
```

The report's first table gains a column:

```
dimension  side      low   high  tolerance    cost   shift
pin        plug    4.545  4.565     ±0.010  0.3500  -0.045
bore       socket  4.575  4.625     ±0.025  0.2400   0.000
```

A shift's range holds the center of the limits, so this bore may still be made below 4.6 mm. To keep
its low limit at or above the basic size, put a clearance across just that dimension:

```
clearance basic from socket.left to socket.right min 4.6mm
```

Now `bore` gets 4.600 to 4.650, and `pin` gets 4.570 to 4.590, for the same cost.

Moving a size means new drawings, so:
- If shifting doesn't lower the cost, the limits are those that the draft gets without any `shift`.
- Of all the shifts that keep the clearances with the printed tolerances, those that add up to the
  least are printed, ignoring signs. Where that ties, the dimension whose name comes first shifts
  least, then the next, and so on. That's why `pin` took the whole shift above.

A clearance is refused only if no allowed shifts and tolerances keep it, and the message then says
how far its chain can shift. But clearances can pull a size in opposite directions. If each can be
kept, but not all at once, the draft is refused with a set of them that can't be kept together, but
could be without any one:

    tolerances: these clearances can't be kept together: tip-gap, engagement

*Saved if dropped* and *cost by itself* are each worked out with the shifts chosen afresh. Two
clearances may cost nothing by themselves and much together, so a clearance is ranked if either
figure shows. If none does, though together they add to the cost, the report ends with `No one
clearance accounts for the cost.`

At any effort, a clearance is only left out of the ranking if both figures are known to be too small
to show. So a search that's cut short may list some at `~0.0000`, which could be the dearest of all.
Where dozens or hundreds of clearances are linked, those that seem dearest get extra work.

## Limits in inches
With `--inches`, the report gains one table and its notes after the limits in mm, and is otherwise
the same. Drafts and clearances stay in mm. For examples/coax.draft it's:

```
The same limits in inches
dimension   side       low    high
nose        plug    0.0733  0.0763
pin-length  plug    0.0975  0.0994
recess      socket  0.0780  0.0799
setback     socket  0.0024  0.0055
depth       socket  0.0975  0.0994
barrel      plug    0.1796  0.1803
bore        socket  0.1808  0.1822
```

An inch is exactly 25.4 mm. Every clearance is kept whichever sides are made to this table, so it
may differ from a conversion by hand:
- **Limits round inward,** the low one up and the high one down, frozen and shifted ones too. `nose`
  starts at 0.07323 in, and a part of 0.0732 in would be outside its limits in mm.
- **Limits that are 5 µm apart or less** may round to a single size. At 2 µm or less there may be no
  four-place size between them, and then the row says `mm only`. Make that dimension to its limits
  in mm.
- **Under statistical stacking, a limit may give up more.** Rounding moves a dimension's center by
  up to 1.27 µm, which a tight clearance may not have to spare. Dimensions in its chain are then
  narrowed by 0.0001 in at a time, and one that runs out says `mm only`. This takes each side to be
  made wholly to one table, apart from such rows, and errs on the safe side where several are in one
  chain.
- **Frozen dimensions are narrowed last.** If a clearance's chain lies on one side, and shares no
  dimension with another clearance, a frozen one is only narrowed if no narrowing of the others,
  short of `mm only`, can keep the clearance. That may leave another a single size. **For any other
  chain,** the side's other dimensions are still tried first, but not in every way, so a frozen one
  may be narrowed though that could have been avoided.

The costs and shares are those of the limits in mm. Those in inches are tighter, so notes under the
table say where that matters, in the draft's order:

    depth is narrowed in inches to keep a clearance.
    pitch is tighter in inches than its curve covers.
    pin costs 4.8000 in inches, and 1.0000 in mm.

The first is for each row that differs from plain inward rounding, and comes ahead of any other for
that dimension. For the others, the tolerance is exactly half the printed width in inches. The
second is for one below its curve's first point. The third is for one that costs more than twice
what it does in mm, with both costs rounded to four places. Frozen and `mm only` rows get neither of
those two.

## Ties
The order of the lines sets the order of the report's rows, and changes no number. Several sets of
limits often cost the same, and then tolerances are evened out where that's free. Names, compared by
code point, settle the ties that are left:
- Of two dimensions that have the same curve, and lie in the chains of just the same clearances, the
  one whose name comes first never gets the looser tolerance.
- Of sides that tie for a spare 0.1% when the shares are rounded, the one whose name comes first
  gets it.

Other ties may fall either way, but always the same way for the same names. So **another split
between the sides may cost the same,** and renaming a dimension or a clearance may move the bill. If
only one of two like parts, `bore` and `pin`, can have a cheaper process, `pin` gets it.

## Options and exit codes
- `-` in place of the file reads standard input.
- `--stacking worst-case` or `--stacking statistical` overrides the draft.
- `--inches` also gives the limits in inches, as above.
- `--effort N` lets the search run N times as long, as below.

| Code | Meaning |
|-|-|
| 0 | The report was printed. |
| 1 | Clearances were refused, each by name: they have no chain, have two, or can't be kept. Or else dimensions are on loops, and each is named. Or else some clearances can't be kept together, and they're named. |
| 2 | The options or the draft can't be read. Each bad line is listed. |
| 3 | The report couldn't be written. |

The usual search takes up to a few seconds. A draft with dozens of entangled clearances may need
more effort, above all under statistical stacking. A search that's cut short prints the best limits
that it found. The report then says how far above the least its cost may be, and marks unsettled
figures with `~`. Effort is counted in steps, so a slower machine gets the same report.

Hundreds of clearances take longer at any effort. A connector with one for each of 1,000 pins takes
about 15 seconds, and it can take a minute or more if their chains are hundreds of dimensions long.
With shifts, 40 dimensions and 20 clearances still take seconds, though under statistical stacking
the search is often cut short, typically within 0.1% of the least. Where hundreds of clearances pull
the shifts both ways, it can take twice as long as without them, and leave a gap of 20% or so.

## What's proved, and what's only tested
In short, the printed limits are checked on every run to keep your clearances. It's proved that the
report is about your draft, and that its costs add up. That no cheaper limits exist is only tested.
Below, "limits" are those in mm, unless it says inches.

### Checked on every run
The searches for chains, limits and shifts aren't proved. Their answers are checked in exact
integers, by checks that are proved to be right and that no report can bypass. If an answer ever
failed one, the command would stop with a panic, and print no limits.
- Each clearance has exactly one chain, and the final, whole-micrometer limits keep it.
- Frozen dimensions keep exactly their limits.
- Every other dimension has a tolerance that its curve covers. It's centered on its nominal, or on a
  whole micrometer that's no further off than its `shift` allows.
- A clearance that needs a shift is only accepted if some allowed limits keep it.
- Clearances that are refused together can't all be kept by any limits that the draft allows.
- A clearance that's refused for having no dimension chain, or two, doesn't have exactly one.

### Proved
These hold for every run that doesn't panic.
- **The draft is the one that you wrote.** Given each line's words, it has one dimension, mate or
  clearance for each such line, with that line's names and numbers. Each curve has the points that
  were written, no line is passed over, and the stacking is the option's, or else the draft's.
- **A draft that can be met is never refused,** at any effort, once it's been read and isn't empty.
  The final check never rejects good limits.
- **There are just three grounds for refusal,** and the first that applies is given, with no report.
  The first is clearances that have no dimension chain, have two, or can't be kept by any limits
  that the draft allows. The second is dimensions on loops. For those two, exactly the ones at fault
  get a message that begins with their name, in the draft's order. The third is clearances that
  can't be kept together, in a draft with a `shift`.
- **The parts can be assembled.** Whatever size each dimension is made to, the surfaces can be
  placed so that every mate touches. A distance that no dimensions give is taken to be free.
- **Under worst-case stacking, any parts within the limits have every clearance** once they're
  mated, whether they pass in mm or in inches. Under statistical stacking, the root of the sum of
  squares keeps each clearance in mm, and a given pair of parts may miss it.
- **The printed limits are the ones that were checked.** The report is printed once, for that draft.
  The cells of its tables hold those limits, their costs and their shifts, each clearance's
  requirement and range, and each side's share.
- **The costs add up.** A dimension's cost is the one on its curve, rounded half up, and is charged
  to its own side. A side's share is the sum of its charges, and the shares add up to the total.
- **Limits in inches lie within those in mm,** and their table has a row for each dimension. Under
  worst-case stacking they take in every four-place size within those in mm, and a row says
  `mm only` only if there's no such size. For the same limits in mm, `--inches` adds that table and
  its notes to the report, and changes nothing else.
- **The judgments behind the notes on inches are right.** A dimension is judged to be narrowed,
  tighter than its curve covers, or more than twice as dear just when it is, and both of its costs
  are those on its curve.

### Only tested
- **The cost is the least,** or within the gap that's printed, and each clearance costs what the
  ranking says. The search uses floats, and passes over a saving of less than 0.000001 in each group
  of linked dimensions. If the clearances add a hundred billion or more to the cost, the last
  decimal places may be off.
- **A clearance that's left out of the ranking** saves and costs too little to show, at any effort.
- **No run panics** because a search's answer failed its check.
- **Shifts are only made if they pay.** A draft never costs more than it would without them, it
  keeps those limits unless shifting is cheaper, and the printed shifts are the least.
- **Clearances that are refused together** could be kept without any one of them, and the message
  names them.
- **Ties are settled as above.** Tolerances are evened out where that costs nothing, names settle
  the rest, and the order of the lines changes no number.
- **Under statistical stacking, the limits in inches keep every clearance,** whichever sides are
  made to them. This isn't checked again on each run.
- **Frozen dimensions are narrowed last in inches.** A draft with one side has nothing narrowed if
  rounding inward keeps its clearances. Where it doesn't, more may be narrowed than is needed.
- **`--inches` changes no limit in mm,** message or exit code.
- **The text is read as described.** It's split into lines, words and comments, a well-written draft
  is accepted, a name or a mate can't be declared twice, and mistakes are listed.
- **The text is written as described.** That covers lining up the tables, the written chains, the
  percentages, the wording of the notes on inches, and wording and printing the refusals.
- **Warnings** go to just the surfaces that only one mate names, with that mate's line.

The tests of costs and of inches go this far:

| Drafts | What they're compared with |
|-|-|
| Small ones, including loops and surfaces that nothing joins | A model tries every path, every tolerance and every shift. |
| 480 of 10 to 40 dimensions, with sloping or stepped curves to 100 µm or so (test/real_size.stet) | Another method solves them exactly. That checks the cost, the gap of a search that's cut short, and the dearest clearance's figures. |
| 24 of 10 to 20 or so dimensions, two of which shift by up to 3 µm (test/real_shifts.stet) | They're solved exactly in the same way. |
| Ones of a real size with more shifts (test/many_shifts.stet) | They're only shown to keep their clearances, and to cost less than without shifts. |
| Two of about 600 dimensions (test/large.stet) | They're solved exactly, for the cost and the gap. |
| A large one whose many clearances cross on sloping curves, under each stacking (test/large.stet) | The cost is only shown to be within 1.5% of the least. The smaller gap that's printed isn't confirmed. |
| Hundreds of pins on one body (test/many_pins.stet) | The ranking is only shown to begin with the two clearances that hold the body tight. |
| Small statistical ones, in inches | Every choice of sides is tried. For a chain on one side, so is every way to narrow the dimensions that aren't frozen. |
