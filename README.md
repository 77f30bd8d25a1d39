# cellmatch

Sorts measured battery cells into packs whose parallel groups have nearly equal capacity, using older stock first and stranding few good cells. It prints assembly maps, a tray picking order, and the reason that each other cell was left over.

    stet build
    tmp/main example/cells.csv example/designs.csv

That prints [example/plan.txt](example/plan.txt). The exit code is 0 if every order is filled, 1 if any is short (the packs that could be made are still printed), 2 for a mistake in the input, and 3 if the plan couldn't be written.

## The two files
Both are comma-separated UTF-8, with a line of headings. Columns may be in any order, and others are ignored, but no two may have the same heading. Measurements have up to three decimal places.

| Cells | |
|-|-|
| `id` | different for each cell |
| `capacity_mah`, `resistance_mohm` | as measured |
| `batch` | names are taken to sort from oldest to newest, with B9 before B10 |
| `tray`, `slot` | where the cell is |
| `quarantined` | `yes` or `no` |
| `made` | optional: a date such as 2026-11-30 for every cell, which then gives the age in place of the batch's name |

| Designs, most important first | |
|-|-|
| `design`, `quantity` | its name, and how many packs are on order |
| `series`, `parallel` | the number of groups, and of cells in each |
| `min_cell_mah`, `max_cell_mah`, `max_cell_mohm` | which cells it may use at all |
| `cell_spread_mah`, `cell_spread_mohm` | the most that two cells of one pack may differ by |
| `group_spread_mah` | the most that two groups' total capacities may differ by |

## How it chooses
The designs are served one at a time, in the order that they're listed. Cells are laid out oldest first, and a pack is made as soon as enough similar ones are there and swapping has brought its groups' totals within the spread. Within one age the unusual cells go first, since they're the hardest to place later. Cells that couldn't be balanced are tried again in sets that are more alike.

If that leaves the order short, it tries again without regard to age, and then with cells that the earlier orders can do without. Older leftovers replace newer cells wherever they fit, singly or as a whole pack.

The search doesn't try everything, so an order may be short when some other arrangement would have filled it. 100,000 cells usually take a few seconds, and up to half a minute for long packs of pairs such as 200s2p. A group spread that can hardly be met, such as 0 with measurements to three places, can make that minutes, and leave most cells unused.

## What's proved, and what's tested
**Checked on every run, by a check that's proved** to accept exactly the plans in which:
- no cell is used twice, and none is quarantined
- every pack has its designed number of groups, and of cells in each group
- every pack is within its design's limits and all three spreads
- no design has more packs than were ordered

If the search ever proposed anything else, the program would stop without printing a plan. That it doesn't is only tested.

**Proved,** for every plan that's made:
- Each cell is as its row lists it. It counts as quarantined just when it's marked `yes`, and no two cells share an id or a slot. One cell counts as older than another just when its date is earlier or, with no dates, its batch's name sorts first.
- The plan is for the cells and the designs that were read, with none changed or left out.
- No leftover cell could take a newer cell's place in a pack, with the pack still within its limits and spreads.
- The picking order has each packed cell once, bound for the group that it's in, and no other cell. It goes by tray and then by slot.
- Every cell is either in a pack or among the leftovers, and never both.
- Each leftover has a true reason for each design. "No balanced groups found" means that enough similar cells are left, and not that they couldn't be balanced.
- Each batch is listed once, oldest first, and its counts of cells and of packed cells are right.

**Where the proofs stop:**
- They begin once a file has been split into rows, and its numbers and dates have been read.
- They take the comparison of names as given, such as that B9 is before B10, and that A01 is a1.
- They end before the plan is written as text.
- They don't say that a valid file is accepted, that any pack is made, or that the search ends.

**Only tested:** those four, the exit codes, that no design loses a pack to one that's listed after it, and that older stock goes first beyond the single swaps above.
- An audit that shares no code with the program checks every printed word against the rules in [NOTES.md](NOTES.md). Its generated stock has up to 360 cells, with decimals, dates, several trays, even batches and packs up to 13s10p. A script checks the packs made from 100,000 cells.
- The audit also looks for a pack's worth of leftovers that are sure to balance, being similar and all within the group spread of each other. There's none while the order is short, or while it has a pack of only newer cells.
- That few cells are stranded is measured against the most packs possible. Single strings with equal resistances get the most. With parallel groups, 518 of 600 small trays do, and the rest get one pack fewer. When the cells of ten packs are mixed together with none to spare, 8 to 9 packs are made again on average, and at least 7 in each lot that's tried.
