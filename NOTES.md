# Notes

## Open questions about the spec
- **How is a cell's age known?** The spec gives a cell only a batch. Batch names are taken to sort from oldest to newest (B9 before B10). Where they don't, the engineer can add a `made` column of dates.
- **What is a pack's "allowed spread"?** Each design gives three: between its cells' capacities, between its cells' resistances, and between its groups' total capacities. All three have to hold.
- **Which wins when using older stock would strand cells?** Filling the order comes first, and age second.
- **Which design gets the cells when there are too few for all?** The one that's listed first.

## Rules that must always hold
1. No cell is used twice.
2. Every pack has exactly its designed number of groups, and of cells in every group.
3. A quarantined cell is never chosen.
4. A pack outside its design's limits or spreads is never issued, even if the order is left short.
5. No more packs are issued than were ordered.
6. Every cell is accounted for once: it's in the picking order, bound for the place that its assembly map shows, or it's left over with a true reason.
7. An older cell isn't left over when it could simply take a newer cell's place.
