# Notes

## Open questions about the spec
- **How is a cell's age known?** The spec gives a cell only a batch. Batch names are taken to sort from oldest to newest (B9 before B10). Where they don't, the engineer can add a `made` column of dates.
- **What is a pack's "allowed spread"?** Each design gives three: between its cells' capacities, between its cells' resistances, and between its groups' total capacities. All three have to hold.
- **Which wins when using older stock would strand cells?** Filling the order comes first, and age second.
- **Which design gets the cells when there are too few for all?** The one that's listed first. Adding a design to the end of the list never costs another a pack.
- **How hard should it search?** It gives up where an exact search might take hours. With 13 cells and parallel groups, about one tray in seven gets a pack fewer than it could. With a group spread near the measurements' last decimal place, most cells may be left over after minutes of work. It could take a time limit, or warn of such a spread.

## Rules that must always hold
1. No cell is used twice.
2. Every pack has exactly its designed number of groups, and of cells in every group.
3. A quarantined cell is never chosen.
4. A pack outside its design's limits or spreads is never issued, even if the order is left short.
5. No more packs are issued than were ordered.
6. Every cell is accounted for once: it's in the picking order, bound for the place that its assembly map shows, or it's left over with a true reason.
7. An older cell isn't left over when it could simply take a newer cell's place.

## Other rules
- A pack's worth of similar cells that are all within the group spread of each other is never left over while the order is short, or while it has a pack of only newer cells.
- The same two files always give the same plan. Neither file is changed, so remove the picked cells from the list before the next run.
- A value that's exactly on a limit or a spread is allowed.
- Any mistake in a file refuses the whole run, and names its line. That includes a repeated cell id or design name (in any case), two cells in one slot (A01 is a1), and a blank measurement, even for a quarantined cell. A row of only commas is skipped, if it has as many columns as the headings.
- Ids, design names, trays and slots are compared without regard to case, to the spaces around them or to invisible characters. So are headings, and batches' names when they give the age.
- `min_cell_mah` has to be above 0, so that dead cells can't be matched with each other.
- Measurements and limits run from 0 to 100,000,000, and `series` and `parallel` from 1 to 1,000,000, so that no total can overflow. A quantity may be 0.
- Packs are named after their design and numbered from 1, as in drill-1.
- In the batch table, a batch is as old as its oldest cell, and each spelling of a name has its own row.
- The picking order covers all the packs at once, by tray and then by slot, with A2 before A10.
- A leftover cell has a reason for each design, and the designs are named only where their reasons differ. The reason is the first of these that applies: quarantined, capacity too low, capacity too high, resistance too high, not needed (the order is filled), too few similar cells left (no pack's worth of leftovers that includes it is within the cell spreads), no balanced groups found.
- Where each group is a single cell, cells count as similar only if they're within the group spread too.
