# Notes

## Open questions about the spec
SPEC.md is a brief, so these were decided here. The owner may want them otherwise.

- **What makes a clearance "expensive to keep"?** Here it's what the group would save by dropping
  it. Two clearances can hide each other's cost that way, so the report also gives what each would
  cost if it were the only one.
- **Does a frozen dimension count toward a side's share?** Here it doesn't: it has no cost curve,
  and the shares are of the cost that this edition decides.
- **May the command move a nominal size?** Here it never does. A tolerance is the same on both sides
  of the nominal, so a clearance that's off center is held by its nearer limit.
- **What does statistical stacking assume?** Here it's the root of the sum of squares, with every
  dimension independent and centered between its limits, frozen ones too. There's no allowance for a
  maker who runs off center. One way of stacking applies to the whole draft.
- **What if the least cost can't be established in reasonable time?** The problem is NP-hard. Here
  the command prints the best limits that it found, and says how far above the least they may be.

## Rules that must always hold
1. Parts made to the printed limits keep every clearance, under the stacking that was asked for.
2. A dimension frozen by an earlier edition keeps exactly its limits.
3. Every other tolerance is a whole number of micrometers that its cost curve covers.
4. A clearance with no chain, or with two, is refused by name, and then no limits are printed.
5. No limits that keep the clearances cost less than the printed ones, unless the report says by how
   much they might. A draft that can be met is never refused as impossible.
6. Each side is charged for its own dimensions, and the shares add up to the total.
