# Notes

## Open questions about the spec
None.

## Rules that must always hold
1. Parts made to the printed limits keep every clearance, under the stacking that was asked for.
   Limits in inches lie within those in mm, and this holds whichever sides are made to them, so long
   as each side works to one table.
2. A dimension frozen by an earlier edition keeps exactly its limits in mm.
3. Every other tolerance in mm is a whole number of micrometers that its cost curve covers. Its
   limits are centered on its nominal plus a whole shift that its line allows, which is 0 if it has
   no `shift`.
4. A clearance with no chain, or with two, is refused by name, and then no limits are printed.
5. At any effort, a draft with no bad line, no dimension on a loop, and clearances that can all be
   kept at once gets its report, unless it's empty or its total is too large to hold. No limits that
   keep the clearances cost less than the printed ones, unless the report says by how much they
   might.
6. Each side is charged for its own dimensions, and the shares add up to the total.
7. The report is about the draft as it was written, and no statement is passed over in silence.
8. Any parts made to the printed limits can be assembled with every mate touching.
9. The same draft and options always give the same answer. The same lines in another order give the
   same limits, costs and shares, or name the same clearances as those that can't be kept together.
10. At any effort, a draft never costs more than it would without its shifts. If shifting doesn't
    lower the cost, it gets the limits that it would without them.
11. The printed shifts add up to the least that keeps the clearances with the printed tolerances,
    ignoring signs. Where that ties, the first name shifts least, then the next, and so on.
12. Clearances that are named as a set can't be kept together, but could be without any one of them.
13. `--inches` adds its table and that table's notes, and changes nothing else.
14. At any effort, a clearance that's left out of the ranking really saves and costs less than
    0.00005, which is too little to show.

## Other rules
Reading a draft:
- A line ends at any of Unicode's line breaks: LF, CR LF, CR, VT, FF, NEL, LS or PS.
- Names are compared exactly. A curve, dimension or clearance can't share a name with another of its
  kind.
- A draft with neither dimensions nor clearances is a mistake, with exit code 2.

Chains and limits:
- A chain visits no surface twice. A second one competes even if the sizes agree or are frozen, or
  if it differs only in its mates. So three sides that are all mated to each other at one face
  refuse every clearance across it.
- A clearance between surfaces that only mates join is refused as having no dimension chain.
- A side that's mated at two surfaces, with no dimensions between them, is on no loop and is
  accepted, since the two may be on different axes.
- A tolerance is the same on both sides of the shifted nominal, so a clearance that's off center is
  held by its nearer limit.
- Statistical stacking takes every dimension to be independent and centered between its limits,
  frozen ones too. There's no allowance for a maker who runs off center.
- Evening out moves micrometers from looser dimensions to tighter ones in the same chain. Room
  that's left is used even if it saves nothing. Both are done with the shifts as they're printed,
  and no size moves for their sake.
- A tie in cost needn't go to the tolerances that need less shifting.
- In inches, a frozen dimension is spared even if that leaves another on its side tighter than its
  curve covers, and even if some other frozen one still has to be narrowed.

Costs:
- A frozen dimension has no cost curve, so it doesn't count toward its side's share.
- The shares and the total add up the dimensions' rounded costs. The search and the clearances'
  figures use unrounded ones, so they may differ in the last places.
- Whether shifting lowers the cost is judged on unrounded costs, so a saving of 0.000001 is enough.
  But if rounding would then print a higher total than the draft gets without its shifts, nothing
  shifts, and the report says how far above the least that may be.
- A fixed cost that's added to every point of a curve changes no limits, and no clearance's figures.
- A total above about 922 trillion, which takes over 900,000 dimensions, stops the command with a
  panic.

The report:
- `shift 0um 0um` counts as a `shift` for the layout, though nothing can move.
- A statistical range is printed rounded outward. The percentages are rounded to add up to 100.
- If a search is cut short, the ranking's order goes by the figures that it found.
- There are no warnings if the report couldn't be written.
