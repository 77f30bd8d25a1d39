# cellmatch

No two battery cells are quite alike, and a pack is only as good as its weakest group. cellmatch is a command that sorts measured cells into packs whose parallel groups have nearly equal capacity. It uses older stock first, and strands few good cells. It can also keep a record of the packs that it has issued, and repair those whose cells later fail.

## Making a plan
Give it a list of cells, and a list of the pack designs on order. From this folder, run:

    stet build
    tmp/main example/cells.csv example/designs.csv

That prints [example/plan.txt](example/plan.txt). A plan says how much of each order is filled, and has an assembly map for each pack, like this one:

    Pack drill-1 (3s2p)
    Group totals:     5011 to 5018 mAh, spread 7 (10 allowed)
    Cell capacities:  2488 to 2530 mAh, spread 42 (50 allowed)
    Cell resistances: 18.2 to 19.6 mOhm, spread 1.4 (3 allowed)
    Group  Total mAh  Cells
        1       5011  C10    C01
        2       5016  C05    C07
        3       5018  C02    C03

Then comes one picking order for all the packs, by tray and then by slot, and the reason that each other cell was left over. The two lists are never changed, so unless you keep a record, remove the picked cells before the next run.

| Exit code | Meaning |
|-|-|
| 0 | Every order is filled. |
| 1 | An order is short. The packs that could be made are still printed. |
| 2 | There's a mistake in the input. |
| 3 | The plan couldn't be written, or the record couldn't be saved. |

## The two files
Both are comma-separated UTF-8, with a line of headings. Columns may be in any order, and others are ignored, but no two may have the same heading. Measurements have up to three decimal places.

| Cells | |
|-|-|
| `id` | It's different for each cell. In an id of only digits, leading zeros don't count, so 007 and 7 are one cell, here and in the record. C07 and C7 are two. |
| `capacity_mah`, `resistance_mohm` | These are as measured. |
| `batch` | The names are taken to sort from oldest to newest, with B9 before B10. |
| `tray`, `slot` | These say where the cell is. |
| `quarantined` | This is `yes` or `no`. |
| `made` | This column is optional. It has a date such as 2026-11-30 for every cell, which then gives the age in place of the batch's name. |

| Designs, most important first | |
|-|-|
| `design`, `quantity` | These are its name, and how many packs are on order. |
| `series`, `parallel` | These are the number of groups, and of cells in each. |
| `min_cell_mah`, `max_cell_mah`, `max_cell_mohm` | These limits say which cells it may use at all. |
| `cell_spread_mah`, `cell_spread_mohm` | Two cells of one pack may differ by this much at most. |
| `group_spread_mah` | Two groups' total capacities may differ by this much at most. |

## The record, and repairs
A record starts as a line of headings. This makes one, and saves the example's packs in it:

    echo design,pack,group,cell > packs.csv
    tmp/main example/cells.csv example/designs.csv --record packs.csv --save

`--record` reads the packs issued so far. The file is read like the other two, but has exactly those four columns, and a row for each cell, in any order. A design's quantity includes its recorded packs, and new ones are numbered on from the highest. When a pack ships, remove all its cells from the cell list. A listed cell is printed and saved as the cell list spells it.

A recorded cell that's now quarantined has failed, and a free cell takes its exact place. Repairs come before all new packs, by design and then by number, and the plan lists them under REPAIRS. Maps show only repaired and new packs, and the picking order has only newly chosen cells.
- A pack's only failed cell is replaced by the oldest that fits. Ties go by the smallest group spread, and then by tray and slot.
- Several failed cells are all replaced, or none is.
- If a pack has lost every cell, the first new pack that's found for its design repairs it instead of being issued.
- An unshipped pack that still has a failed cell, or is outside its limits or spreads, is on hold. It keeps its cells and counts as short, and no new pack is made in its place.

Only `--save` rewrites the record, whole or not at all, once the plan is printed. If the record has changed since it was read, as when two runs save at once, the run saves nothing and exits with 3. **Don't use the plan of a run that exits with 3,** since its packs may not be in the record.

## Dismantling a pack
With the record that was saved above, this takes the drill apart, and plans another:

    tmp/main example/cells.csv example/designs.csv --record packs.csv --dismantle drill-1

`--dismantle` frees the cells of a recorded pack that hasn't shipped, whether it's on hold or not, and may be given several times. It comes before repairs, and the cells are then like any others in their listed trays and slots. The pack no longer counts toward the quantity, and the plan doesn't mention it. Naming a pack that's unknown, shipped or already dismantled is a mistake.

To cut an order, lower its quantity and dismantle the packs that are too many in the same run. The quantity is judged once they're dismantled. Any other mistake in the record refuses the run, even in a named pack.

Without `--save`, the run only shows what would happen. With it, the pack's rows become one with no group or cell, as in `drill,1,,`. **Leave that row in the record,** since it keeps a later pack from getting the same name.

## How it chooses
The designs are served one at a time, in the order that they're listed. Cells are laid out oldest first, and a pack is made as soon as enough similar ones are there and swapping has brought its groups' totals within the spread. Within one age the unusual cells go first, since they're the hardest to place later. Cells that couldn't be balanced are tried again in sets that are more alike.

Filling an order comes before using older stock. So if an order is left short, it tries again without regard to age, and then with cells that the earlier orders can do without, for the whole order and for smaller parts of it. Older leftovers then replace newer cells wherever they fit, singly or as a whole pack.

100,000 cells usually take a few seconds, and up to about a minute for long packs of pairs such as 200s2p. A group spread that can hardly be met, such as 0 with measurements to three places, can make that minutes, with no warning, and leave most cells unused. Repairs take about as long, even when few of the spares fit, though thousands of packs that have lost every cell can take minutes if their spreads are tight.

## Limits
- The search doesn't try everything. An order may be short when some other arrangement would have filled it, and in a large run, ordering more of a design might get fewer.
- A repair of several cells can be missed, and its cells can then go into a new pack. If every cell of the pack has failed, that can only be a pack of another design.
- A leftover's reason is about new packs alone, so a cell that's "not needed" might still help to repair a pack on hold. "No balanced groups found" means that enough similar cells are left, and not that balancing them is impossible.
- Two kinds of damage to a record can't be seen. A pack whose ids were all dropped from the cell list, or all changed by more than leading zeros, counts as shipped, and nothing checks it after that. And a whole pack that's cut from the record isn't noticed. Either way, any of its cells that are still listed can be issued again.
- Of two `--record` options, only the last is read.
- A lone `"` in a note, such as a ditto mark in an ignored column, starts a quoted field, which swallows the rows up to the next one. Their cells are left out without a word.
- A picked cell's slot can't be refilled while that cell is listed there, since no two cells may share a slot.
- A saved plan can't be printed again, so keep the printout.
- If the output is a pipe that has closed, a signal ends the run, with nothing saved and no exit code 3.

## What's proved, and what's only tested
`stet prove` checks the proofs, and `stet test --scripts` runs the tests. [NOTES.md](NOTES.md) has the rules in full.

### Checked on every run
The search only proposes packs. A separate check then decides, and it's proved to accept a plan only if all of this is true:
- No listed cell is used twice, and no design has more packs than were ordered.
- Every new or repaired pack has its designed shape, has no quarantined cell, and is within its limits and all three spreads. A recorded pack that's still here is on hold just when it falls short of that.
- A repair moves no cell that hasn't failed.

If the check refused a plan, the program would stop without printing it. That this never happens is only tested.

### Proved
These hold for every plan that's made. They cover one run, from the cells, designs and recorded packs as they were read, to the plan before it's written as text.
- **The plan is for your input.** No cell or design is changed or left out. A cell is quarantined just when it's marked so, and its age goes by its date, or else by its batch. Each recorded pack is kept, repaired, or dismantled because you named it, and a shipped one is never dismantled. No two packs of a design share a number.
- **Every cell is accounted for.** Each free cell is either picked once, for the group that it's planned in, or left over with a true reason. The picking order goes by tray and slot, and the batches' counts are right.
- **Older cells go first.** No leftover could simply take the place of a newer cell that this run chose.
- **Earlier needs come first.** No new pack goes to a later design if, as it stands, it would serve an earlier one that still wants a new pack. No pack that has lost every cell is on hold while a new pack of its design is made.
- **Nothing is saved by surprise.** A plan is saved only with `--save`, and only once that same plan has been printed.

### Only tested
- **Reading and writing.** This covers the files and options, how names are compared, which cells each recorded pack has, which packs have shipped or were dismantled earlier, the printed text and the exit codes. An audit that shares no code with the program checks every printed word, on generated stock of up to 360 cells.
- **Saving, and later runs.** The audit follows four saved runs in a row, and checks that no cell or pack name is issued again. That `--save` saves whole or not at all, and never over a changed record, is tried with kills, power cuts, a failing disk and two runs at once.
- **The order of choices.** Tests check that repairs come first, that a single replacement is the best one, that no design loses a pack to a later one's new packs, and that in a small run, ordering more of the last design never gets fewer. They also check that a pack's worth of similar cells, all within the group spread of each other, is never left over while a new pack is wanted, or while the order has a new pack of only newer cells.
- **How well the search does.** Nothing proves that it ends, or that it makes or repairs any pack. In the tests, 518 of 600 small trays get the most packs possible, and the rest get one fewer. All of 1,195 small packs that can be repaired are, but only 81 of 100 large ones that have lost half their cells and have just enough spares. Scripts try the built program on 100,000 cells.
