# cellmatch

Sorts measured battery cells into packs whose parallel groups have nearly equal capacity, using older stock first and stranding few good cells. It prints assembly maps, a tray picking order, and the reason that each other cell was left over.

    stet build
    tmp/main example/cells.csv example/designs.csv

That prints [example/plan.txt](example/plan.txt). The exit code is 0 if every order is filled, 1 if any is short (the packs that could be made are still printed), 2 for a mistake in the input, and 3 if the plan couldn't be written.

## The two files
Both are comma-separated UTF-8, with a line of headings. Columns may be in any order, and others are ignored. Measurements have up to three decimal places.

| Cells | |
|-|-|
| `id` | different for each cell |
| `capacity_mah`, `resistance_mohm` | as measured |
| `batch` | names are taken to sort from oldest to newest, with B9 before B10 |
| `tray`, `slot` | where the cell is |
| `quarantined` | `yes` or `no` |
| `made` | optional: a date such as 2026-11-30 for every cell, which then gives the age in place of the batch's name |

| Designs, most important first | |
|-|-|
| `design`, `quantity` | its name, and how many packs are on order |
| `series`, `parallel` | the number of groups, and of cells in each |
| `min_cell_mah`, `max_cell_mah`, `max_cell_mohm` | which cells it may use at all |
| `cell_spread_mah`, `cell_spread_mohm` | the most that two cells of one pack may differ by |
| `group_spread_mah` | the most that two groups' total capacities may differ by |

## How it chooses
Cells are laid out oldest first, and a pack is made as soon as enough similar ones are there and swapping has brought its groups' totals within the spread. Within one age the unusual cells go first, since they're the hardest to place later. If that leaves an order short, it tries again without regard to age, and with cells kept back for demanding designs. Last, older leftovers replace newer cells wherever they fit.

The search doesn't try everything, so an order may be short when some other arrangement would have filled it. 100,000 cells usually take a few seconds. A group spread that can hardly be met, such as 0 with measurements to three places, can make that many minutes.

## What's proved, and what's tested
**Checked on every run, by a check that's proved** to accept exactly the plans in which:
- no cell is used twice, and none is quarantined
- every pack has its designed number of groups, and of cells in each group
- every pack is within its design's limits and all three spreads
- no design has more packs than were ordered

If the search ever proposed anything else, the program would stop without printing a plan. That it doesn't is only tested.

**Proved:** the picking order has each packed cell once, bound for the group that it's in, and no other cell. Every cell is either in a pack or among the leftovers, and never both.

**Only tested:** reading the files, the printed text, the order of the trays and slots, the reasons for leftovers, that older stock goes first, and that few cells are stranded. The tests read printed plans back and audit them against the rules in [NOTES.md](NOTES.md).
