# Reviews

## 2027-01-07, at e38ea92
One bug was found.

### Bug: a pack stays on hold while the cells that would repair it go into a new pack
Run `cellmatch cells.csv designs.csv --record packs.csv` on these three files:

    id,capacity_mah,resistance_mohm,batch,tray,slot,quarantined
    F1,2500,20,B1,T1,A1,yes
    F2,2500,20,B1,T1,A2,yes
    F3,2500,20,B1,T1,A3,yes
    F4,2500,20,B1,T1,A4,yes
    O1,2450,20,B2,T2,A1,no
    O2,2460,20,B2,T2,A2,no
    N1,2500,20,B3,T3,A1,no
    N2,2500,20,B3,T3,A2,no
    N3,2500,20,B3,T3,A3,no
    N4,2500,20,B3,T3,A4,no

    design,quantity,series,parallel,min_cell_mah,max_cell_mah,max_cell_mohm,cell_spread_mah,cell_spread_mohm,group_spread_mah
    drill,2,2,2,2400,2700,25,50,3,5

    design,pack,group,cell
    drill,1,1,F1
    drill,1,1,F2
    drill,1,2,F3
    drill,1,2,F4

**The right answer:** N1 to N4 repair drill-1, as they do when O1 and O2 aren't listed. NOTES.md says "Where there are too few cells for all, repairs come first", and README.md says "Repairs come before all new packs". The search for several replacements needn't try everything, but these four cells are identical, and the same run finds that they make a pack of this design.

**What it did:** it printed `drill-1 on hold`, and made drill-2 of N1 to N4. With a quantity of 1, the order is short and nothing is made.

More spares don't help, and it isn't rare after a batch is recalled:
- With 100 such packs, O1, O2, 10,000 identical N cells and a quantity of 150, all 100 stay on hold. It makes 50 new packs, exits with 1, and calls 9,802 cells "not needed". The order could have been filled.
- In 1,200 drawn recalls of ten packs (4s2p to 13s4p), the stock was two small remnants of older batches and a fresh batch of twice the cells needed. In 112, a recalled pack stayed on hold while new packs of its design were made.
- The pack needn't have lost every cell. In 1,500 drawn packs of 2500 mAh cells, from two to all but one had failed. The spares were up to a pack's worth of older cells of 2450 to 2490 mAh, and three packs' worth of exactly 2500. Of those packs, 189 stayed on hold, such as a 4s2p with four failed cells.

### Known gaps, for the owner to decide
- **A cell list that's cut short or filtered makes packs count as shipped.** Quarantine C12 of the example's saved torch-2, which goes on hold. Then drop the rows of C12 and C13, as one might when scrapping the pack. It now counts as issued, and the run exits with 0. The plan never says which packs it took as shipped.
- **A record that's cut short between two packs is accepted.** Keep the first seven lines of the example's saved record. The next run sends the picker for C09, C12, C13 and C14, which are already in packs, and uses the names torch-1 and torch-2 again. Every cut inside a pack was refused.
- **One failed search holds every later pack of that design that has lost all its cells** (NOTES.md). So the bug above can hold a whole recall at once.
- **"Not needed" ignores packs on hold.** A cell gets that reason even when the order is short and the cell could be part of a repair.
- **A spread that can hardly be met takes minutes, with no warning,** as the owner has already accepted. For 13s4p with a group spread of 0, 100,000 cells measured to three places took 174 s.

### What else was tried, with nothing wrong
- About 25,000 drawn histories of four saved runs, with up to four designs, and with failures, new measurements, shipping and dismantling. A separate checker judged the packs, holds, single repairs, picking order, list of leftovers and saved record. It found no missed repair of two cells, and no pack's worth of leftovers that were sure to balance. Twice, a second run on the same files issued one more pack, which README.md allows.
- About 40 odd names (commas, quotes, hyphens, `NULL`, invisible characters) as ids and designs, through saving, reading back and dismantling. Misspelled `--dismantle` values.
- CRLF, a byte order mark, blank columns, stray quotes, odd numbers and dates, a file given twice over, and a plan given as the cell list.
- A record reached through a symbolic link or a pipe, a closed output, a plan appended to its own record, and 100 rounds of three runs that dismantle and save at once.
- About 35 large runs, nearly all of 100,000 cells, with up to 500 designs, packs from 1s1p to 96s74p, and up to 40% of a batch failed or whole batches recalled. Apart from the spread of 0, the slowest took 27 s.
