# cellmatch

Sorts measured battery cells into packs whose parallel groups have nearly equal capacity, using older stock first and stranding few good cells. It prints assembly maps, a tray picking order, and the reason that each other cell was left over.

    stet build
    tmp/main example/cells.csv example/designs.csv

That prints [example/plan.txt](example/plan.txt). The exit code is 0 if every order is filled, 1 if any is short (the packs that could be made are still printed), 2 for a mistake in the input, and 3 if the plan couldn't be written or the record couldn't be saved.

## The two files
Both are comma-separated UTF-8, with a line of headings. Columns may be in any order, and others are ignored, but no two may have the same heading. Measurements have up to three decimal places.

| Cells | |
|-|-|
| `id` | different for each cell. In an id of only digits, leading zeros don't count, so 007 and 7 are one cell, here and in the record. C07 and C7 are two |
| `capacity_mah`, `resistance_mohm` | as measured |
| `batch` | names are taken to sort from oldest to newest, with B9 before B10 |
| `tray`, `slot` | where the cell is |
| `quarantined` | `yes` or `no` |
| `made` | optional: a date such as 2026-11-30 for every cell, which then gives the age in place of the batch's name |

| Designs, most important first | |
|-|-|
| `design`, `quantity` | its name, and how many packs are on order |
| `series`, `parallel` | the number of groups, and of cells in each |
| `min_cell_mah`, `max_cell_mah`, `max_cell_mohm` | which cells it may use at all |
| `cell_spread_mah`, `cell_spread_mohm` | the most that two cells of one pack may differ by |
| `group_spread_mah` | the most that two groups' total capacities may differ by |

## The record, and repairs
    echo design,pack,group,cell > packs.csv
    tmp/main example/cells.csv example/designs.csv --record packs.csv --save

`--record` reads the packs issued so far. The file is read like the other two, but has exactly those four columns, and a row for each cell, in any order. A design's quantity includes its recorded packs, and new ones are numbered on from the highest. When a pack ships, remove all its cells from the cell list. A listed cell is printed and saved as the cell list spells it.

Two kinds of damage can't be seen. A pack whose ids were all dropped from the cell list, or all changed by more than leading zeros, counts as shipped. And a whole pack that's cut from the record isn't noticed. Either way, any of its cells that are still listed can be issued again.

A recorded cell that's now quarantined has failed, and a free cell takes its exact place. Repairs come before all new packs, by design and then by number, and the plan lists them under REPAIRS. Maps show only repaired and new packs, and the picking order has only newly chosen cells.
- A pack's only failed cell is replaced by the oldest that fits. Ties go by the smallest group spread, and then by tray and slot.
- Several are all replaced, or none is. That search doesn't try everything.
- A pack that has lost every cell is never on hold while a new pack of its design is made. Those cells repair it instead.
- An unshipped pack that still has a failed cell, or is outside its limits or spreads, is on hold. It keeps its cells and counts as short, and no new pack is made in its place.

Only `--save` rewrites the record, whole or not at all, once the plan is printed. It won't save over a record that has changed since it was read. **Don't use the plan of a run that exits with 3,** since its packs may not be in the record.

## Dismantling a pack
    tmp/main example/cells.csv example/designs.csv --record packs.csv --dismantle drill-1

`--dismantle` frees the cells of a recorded pack that hasn't shipped, whether it's on hold or not, and may be given several times. It comes before repairs, and the cells are then like any others in their listed trays and slots. The pack no longer counts toward the quantity, and the plan doesn't mention it. A pack that's unknown, shipped or already dismantled is a mistake.

To cut an order, lower its quantity and dismantle the packs that are too many in the same run. The quantity is judged once they're dismantled. Any other mistake in the record refuses the run, even in a named pack.

Without `--save`, the run only shows what would happen. With it, the pack's rows become one with no group or cell, as in `drill,1,,`. **Leave that row in the record,** since it keeps a later pack from getting the same name.

## How it chooses
The designs are served one at a time, in the order that they're listed. Cells are laid out oldest first, and a pack is made as soon as enough similar ones are there and swapping has brought its groups' totals within the spread. Within one age the unusual cells go first, since they're the hardest to place later. Cells that couldn't be balanced are tried again in sets that are more alike.

If that leaves the order short, it tries again without regard to age, and then with cells that the earlier orders can do without, for the whole order and for smaller parts of it. A pack that would serve an earlier design goes to that one, if it still wants a new pack. Older leftovers replace newer cells wherever they fit, singly or as a whole pack.

The search doesn't try everything, so an order may be short when some other arrangement would have filled it. 100,000 cells usually take a few seconds, and up to about a minute for long packs of pairs such as 200s2p. A group spread that can hardly be met, such as 0 with measurements to three places, can make that minutes, and leave most cells unused. Repairs take about as long, even when few of the spares fit, though thousands of packs that have lost every cell can take minutes if their spreads are tight.

## What's proved, and what's tested
**Checked on every run.** The check is proved to accept a plan just when:
- no listed cell is used twice, counting those in packs on hold
- every pack that isn't shipped, dismantled or on hold has its designed number of groups, and of cells in each group, has no quarantined cell, and is within its design's limits and all three spreads
- every pack on hold breaks one of those rules
- a repair leaves each cell that isn't quarantined in its group and place
- no design has more packs than were ordered, counting the recorded ones that aren't dismantled
- no two recorded packs of a design have the same number, and they're in order

If the search ever proposed anything else, the program would stop without printing a plan. That it doesn't is only tested.

**Proved,** for every plan that's made:
- Each cell is as its row lists it. It counts as quarantined just when it's marked `yes`, and no two cells share an id or a slot. One cell counts as older than another just when its date is earlier or, with no dates, its batch's name sorts first.
- The plan is for the cells and the designs that were read, with none changed or left out. Each recorded pack that was read is in it under its number. It's dismantled if `--dismantle` names it, and is otherwise unchanged or repaired.
- `--dismantle` only takes a pack that's in the record, and hasn't shipped or been dismantled before.
- Each free cell, including those of a pack just dismantled, is either in the picking order or among the leftovers, and never both.
- No two packs of a design have the same number, counting the dismantled ones.
- Nothing is saved without `--save`, or before the plan has been printed, and the plan that's saved is the one that was printed.
- No leftover cell could take the place of a newer cell in a new pack, or of a newer replacement, with the pack still within its limits and spreads.
- No pack that has lost every cell is on hold while a new pack of its design is made.
- No new pack goes to a later design if, as it stands, it would serve an earlier one that still wants a new pack.
- The picking order has each replacement and each cell of a new pack once, bound for the group that it's in, and no other cell. It goes by tray and then by slot.
- Every cell is either in a pack or among the leftovers, and never both.
- Each leftover has a true reason for each design. The reasons concern new packs alone, so a cell that's "not needed" might still help to repair a pack on hold. "No balanced groups found" means that enough similar cells are left, and not that balancing them is impossible.
- Each batch is listed once, oldest first, and its counts of cells and of packed cells are right.

**Only tested:**
- Reading the files: splitting them into rows, reading numbers and dates, and accepting every valid file and option.
- Reading the record: which cells are in which pack, and which packs have shipped or were dismantled earlier. A pack counts as shipped whenever none of its cells is listed, and nothing checks its limits or spreads after that.
- Comparing names, such as that B9 is before B10, that A01 is a1, and that 007 is 7.
- Writing the plan and the record as text, and the exit codes.
- That `--save` does save, whole or not at all, and never over a record that has changed.
- That a later run uses no cell or pack name again. The proofs cover one run.
- That the search ends, and that it makes or repairs any pack. A pack on hold may be one that could have been repaired.
- That repairs come first and in order, and how ties between replacements are settled. With several failed cells, a repair can be missed and its cells go into a new pack, though only of another design if every cell failed.
- That no design loses a pack to a later design's new packs, and that older stock goes first beyond the single swaps above.
- That ordering more of a design doesn't get fewer. A large run tries only some of the smaller quantities, so there it still might.

**How it's tested:**
- An audit that shares no code with the program checks every printed word against the rules in [NOTES.md](NOTES.md). Its generated stock has up to 360 cells, with decimals, dates, several trays, even batches and packs up to 13s10p. A script checks the packs made from 100,000 cells, and their repairs, and dismantles 10,000. Another times and counts the repairs from 50,000 spares that are a little too strong or too weak.
- The audit follows four saved runs in a row, between which packs ship, cells fail or are measured again, and orders grow, both with and without dismantling. It checks each saved record exactly, and each single replacement against all the free cells. Saving is also tried with kills, power cuts, a failing disk and two runs at once.
- The audit also looks for a pack's worth of leftovers that are sure to balance, being similar and all within the group spread of each other. There's none while a new pack is wanted, or while the order has a new pack of only newer cells.
- That few cells are stranded is measured against the most packs possible. Single strings with equal resistances get the most. With parallel groups, 518 of 600 small trays do, and the rest get one pack fewer. When the cells of ten packs are mixed together with none to spare, 8 to 9 packs are made again on average, and at least 7 in each lot that's tried.
- All of 1,195 small packs with two or three failed cells that can be repaired are. So are all of 1,800 packs from 2s2p to 13s4p that have spares like their own cells, behind older ones that are weaker. With 4, 13 or 26 failed cells in a 13s4p pack and only as many spares, 100, 100 and 81 of 100 are.
