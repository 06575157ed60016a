# Notes

## Open questions about the spec
None.

## Rules that must always hold
1. Parts made to the printed limits keep every clearance, under the stacking that was asked for.
2. A dimension frozen by an earlier edition keeps exactly its limits.
3. Every other tolerance is a whole number of micrometers that its cost curve covers. Its limits are
   centered on its nominal plus a whole shift that its line allows, which is 0 if it has no `shift`.
4. A clearance with no chain, or with two, is refused by name, and then no limits are printed.
5. No limits that keep the clearances cost less than the printed ones, unless the report says by how
   much they might. At any effort, a draft that can be met is never refused as impossible.
6. Each side is charged for its own dimensions, and the shares add up to the total.
7. The report is about the draft as it was written, and no statement is passed over in silence.
8. Any parts made to the printed limits can be assembled with every mate touching.
9. A draft with no bad line, no dimension on a loop, and clearances that can all be kept at once
   gets its report, unless it's empty or its total is too large to hold.
10. The same lines in another order give the same limits, costs and shares, or name the same
    clearances as those that can't be kept together.
11. At any effort, a draft never costs more than it would without its shifts. If shifting doesn't
    lower the cost, it gets the limits that it would without them.
12. The printed shifts add up to the least that keeps the clearances with the printed tolerances,
    ignoring signs. Where that ties, the first name shifts least, then the next, and so on.
13. Clearances that are named as a set can't be kept together, but could be without any one of them.
14. A draft with no `shift` gets the answer that it got before there were shifts, just as fast.
15. Limits in inches lie within those in mm. Rule 1 holds whichever sides are made to them, so long
    as each side works to one table. Rules 2 and 3 are about the limits in mm.
16. `--inches` adds its table and that table's notes, and changes nothing else. A run without it
    does no work for it.
17. At any effort, a clearance that's left out of the ranking really saves and costs less than
    0.00005, which is too little to show.

## Other rules
- A side that's mated at two surfaces, with no dimensions between them, is on no loop and is
  accepted. The two may be on different axes, so rule 8 takes that distance to be free.
- A draft with neither dimensions nor clearances is a mistake, with exit code 2. A total above about
  922 trillion, which takes over 900,000 dimensions, stops the command with a panic.
- A clearance is as expensive as what the group would save by dropping it. Two can hide each other's
  cost that way, so the report also gives what each would cost if it were the only one.
- A frozen dimension doesn't count toward its side's share. It has no cost curve, and the shares are
  of the cost that this edition decides.
- A tolerance is the same on both sides of the shifted nominal, so a clearance that's off center is
  held by its nearer limit.
- `shift 0um 0um` counts as a `shift` for the report's layout, though nothing can move.
- Statistical stacking is the root of the sum of squares, with every dimension independent and
  centered between its limits, frozen ones too. There's no allowance for a maker who runs off
  center. One way of stacking applies to the whole draft.
- A search that's cut short prints the best limits that it found, and says how far above the least
  cost they may be.
- A second way through the mates is a competing chain, even with the same dimensions. So three sides
  that are all mated to each other at one face refuse every clearance across it.
- A low limit of zero or less is allowed, since a draft can't tell a wall from an offset.
- Where allocations cost the same, micrometers move from looser dimensions to tighter ones in the
  same chain, so that like parts get like tolerances. Room that's left is used even if it saves
  nothing. Both are done with the shifts as they're printed, and no size moves for their sake.
- The same draft and options always give the same report. Effort is counted in steps, not in time.
- A chain is any path of dimensions and mates that visits no surface twice. A second one competes
  even if the sizes agree or are frozen.
- A clearance between surfaces that only mates join is refused as having no dimension chain.
- Warnings follow the report, so there are none if it couldn't be written.
- A line of a draft ends at any of Unicode's line breaks: LF, CR LF, CR, VT, FF, NEL, LS or PS.
- Names are compared exactly. A curve, dimension or clearance can't share a name with another of its
  kind.
- Each dimension's cost is rounded half up to four places, and the shares and the total add those
  up. The search and the clearances' costs use unrounded ones, so they may differ in the last
  places.
- Whether shifting lowers the cost is judged on unrounded costs, as "least" is, so a saving of
  0.000001 is enough. But if rounding would then print a higher total than the draft gets without
  its shifts, nothing shifts, and the report says how far above the least that may be.
- A tie in cost needn't go to the tolerances that need less shifting.
- A saving of less than 0.000001, which the report couldn't show, isn't looked for.
- A fixed cost that's added to every point of a curve changes no limits, and no clearance's figures.
- A statistical range is printed rounded outward. The percentages are rounded to add up to 100.
- If a search is cut short, the ranking's order goes by the figures that it found.
- Limits in inches round inward, frozen ones too, since the nearest 0.0001 in can lose a clearance.
- If no four-place size lies within a dimension's limits, its row in inches says `mm only`.
- Where rounding inward would lose a statistical clearance, dimensions in its chain are narrowed
  further in inches. A frozen one is spared even if that leaves another on its side tighter than its
  curve covers, and even if some other frozen one still has to be narrowed.
- Each side's maker works wholly to one table, but the sides needn't use the same one.
