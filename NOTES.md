# Notes

## Open questions about the spec
None.

## Rules that must always hold
1. No cell is in two packs at once, in one run or over any number of saved runs, even if its numeric id gains or loses leading zeros.
2. Every pack has exactly its designed number of groups, and of cells in every group.
3. A quarantined cell is never chosen.
4. A pack outside its design's limits or spreads is never issued, even if the order is left short. Rules 2 to 4 hold for a repaired pack as for a new one.
5. No more packs are issued than were ordered, counting the recorded ones that aren't dismantled.
6. Every cell is accounted for once: it stays in its recorded pack, or it's in the picking order, bound for the place that its assembly map shows, or it's left over with a true reason. No cell stays in a dismantled pack.
7. An older cell isn't left over when it could simply take the place of a newer cell that this run chose, for a new pack or for a repair.
8. A recorded cell keeps its pack, group and place, unless it's quarantined and replaced, or `--dismantle` names its pack. A pack's failed cells are all replaced, or none is.
9. No two packs share a name, over any number of saved runs. A dismantled pack's name is never used again.
10. Only `--save` changes the record: after the whole plan is printed, and whole or not at all.
11. The design that's listed first comes first. A later design's new packs never cost it a pack, and no new pack goes to a later design if, as it stands, it would serve an earlier one that still wants a new pack.
12. A pack that has lost every cell is never on hold while a new pack of its design is made.

## Other rules

### Reading the files
- Any mistake in a file refuses the whole run, and names its line. That includes a repeated cell id or design name, two cells in one slot, and a blank measurement, even for a quarantined cell. A row of only commas is skipped, if it has as many columns as the headings.
- Ids, design names, trays, slots and headings are compared without regard to case, to the spaces around them or to invisible characters. So are batches' names when they give the age, though each spelling has its own row in the batch table. In trays, slots and those batches' names, a number goes by its value, so A01 is a1, and A2 is before A10.
- Measurements and limits run from 0 to 100,000,000, and `series` and `parallel` from 1 to 1,000,000, so that no total can overflow. `min_cell_mah` has to be above 0, so that dead cells can't be matched with each other. A quantity may be 0.

### Choosing cells
- The same files always give the same plan.
- A value that's exactly on a limit or a spread is allowed.
- A short order gets the most packs that any smaller quantity that's tried does, unless an earlier design gains by its getting fewer. They're all tried if its quantity times the number of cells is at most 50,000.
- Once a pack that has lost every cell can't be repaired, its design's later such packs stay on hold too.

### The record
- Packs are named after their design and numbered from 1, and gaps in the record's numbers aren't filled. A recorded number so near 2^63 that the new packs might run out of numbers is a mistake, and so is dismantling a pack if they then might.
- A mistake in a whole recorded pack names the row that doesn't belong, or the first cell that isn't listed, or else the pack's first row.
- A dismantled pack can have no second row. Its design has to stay listed, if only with a quantity of 0.
- In `--dismantle PACK`, the number follows the last hyphen, and is spelled as the plan prints it, so drill-01 is unknown. Of several wrong names, the first is reported. Too many packs for a quantity are reported only if the names and the rest of the record are right.
- A hold isn't saved. Each run judges every pack that's neither shipped nor dismantled by that day's cells and designs.
- A replaced cell leaves the record, so it's free again if its quarantine is lifted.
- A shipped pack's cells are saved as the record spelled them. Lines end in LF, and a name is quoted only where CSV needs that.

### The printout
- In the batch table, a batch is as old as its oldest cell.
- A leftover cell has a reason for each design, and the designs are named only where their reasons differ. The reason is the first of these that applies: quarantined, capacity too low, capacity too high, resistance too high, not needed (no new pack is wanted), too few similar cells left (no pack's worth of leftovers that includes it is within the cell spreads, and within the group spread too where each group is a single cell), no balanced groups found.
