# Reviews

## 2027-01-07, at e38ea92
One bug was found.

### Bug: a pack stays on hold while the cells that would repair it go into a new pack
Run `cellmatch cells.csv designs.csv --record packs.csv` on these three files:

    id,capacity_mah,resistance_mohm,batch,tray,slot,quarantined
    F1,2500,20,B1,T1,A1,yes
    F2,2500,20,B1,T1,A2,yes
    F3,2500,20,B1,T1,A3,yes
    F4,2500,20,B1,T1,A4,yes
    O1,2450,20,B2,T2,A1,no
    O2,2460,20,B2,T2,A2,no
    N1,2500,20,B3,T3,A1,no
    N2,2500,20,B3,T3,A2,no
    N3,2500,20,B3,T3,A3,no
    N4,2500,20,B3,T3,A4,no

    design,quantity,series,parallel,min_cell_mah,max_cell_mah,max_cell_mohm,cell_spread_mah,cell_spread_mohm,group_spread_mah
    drill,2,2,2,2400,2700,25,50,3,5

    design,pack,group,cell
    drill,1,1,F1
    drill,1,1,F2
    drill,1,2,F3
    drill,1,2,F4

**The right answer:** N1 to N4 repair drill-1, as they do when O1 and O2 aren't listed. NOTES.md says "Where there are too few cells for all, repairs come first", and README.md says "Repairs come before all new packs". The search for several replacements needn't try everything, but these four cells are identical, and the same run finds that they make a pack of this design.

**What it did:** it printed `drill-1 on hold`, and made drill-2 of N1 to N4. With a quantity of 1, the order is short and nothing is made.

More spares don't help, and it isn't rare after a batch is recalled:
- With 100 such packs, O1, O2, 10,000 identical N cells and a quantity of 150, all 100 stay on hold. It makes 50 new packs, exits with 1, and calls 9,802 cells "not needed". The order could have been filled.
- In 1,200 drawn recalls of ten packs (4s2p to 13s4p), the stock was two small remnants of older batches and a fresh batch of twice the cells needed. In 112, a recalled pack stayed on hold while new packs of its design were made.
- The pack needn't have lost every cell. In 1,500 drawn packs of 2500 mAh cells, from two to all but one had failed. The spares were up to a pack's worth of older cells of 2450 to 2490 mAh, and three packs' worth of exactly 2500. Of those packs, 189 stayed on hold, such as a 4s2p with four failed cells.

### Known gaps, for the owner to decide
- **A cell list that's cut short or filtered makes packs count as shipped.** Quarantine C12 of the example's saved torch-2, which goes on hold. Then drop the rows of C12 and C13, as one might when scrapping the pack. It now counts as issued, and the run exits with 0. The plan never says which packs it took as shipped.
- **A record that's cut short between two packs is accepted.** Keep the first seven lines of the example's saved record. The next run sends the picker for C09, C12, C13 and C14, which are already in packs, and uses the names torch-1 and torch-2 again. Every cut inside a pack was refused.
- **One failed search holds every later pack of that design that has lost all its cells** (NOTES.md). So the bug above can hold a whole recall at once.
- **"Not needed" ignores packs on hold.** A cell gets that reason even when the order is short and the cell could be part of a repair.
- **A spread that can hardly be met takes minutes, with no warning,** as the owner has already accepted. For 13s4p with a group spread of 0, 100,000 cells measured to three places took 174 s.

### What else was tried, with nothing wrong
- About 25,000 drawn histories of four saved runs, with up to four designs, and with failures, new measurements, shipping and dismantling. A separate checker judged the packs, holds, single repairs, picking order, list of leftovers and saved record. It found no missed repair of two cells, and no pack's worth of leftovers that were sure to balance. Twice, a second run on the same files issued one more pack, which README.md allows.
- About 40 odd names (commas, quotes, hyphens, `NULL`, invisible characters) as ids and designs, through saving, reading back and dismantling. Misspelled `--dismantle` values.
- CRLF, a byte order mark, blank columns, stray quotes, odd numbers and dates, a file given twice over, and a plan given as the cell list.
- A record reached through a symbolic link or a pipe, a closed output, a plan appended to its own record, and 100 rounds of three runs that dismantle and save at once.
- About 35 large runs, nearly all of 100,000 cells, with up to 500 designs, packs from 1s1p to 96s74p, and up to 40% of a batch failed or whole batches recalled. Apart from the spread of 0, the slowest took 27 s.

## 2027-01-07, a second review, at afb6a17
This one looked where the first hadn't. Two more bugs were found.

### Bug: a later design gets the pack that an identical, earlier design is short of
Run `cellmatch cells.csv designs.csv` on these two files:

    id,capacity_mah,resistance_mohm,batch,tray,slot,quarantined
    O1,2650,20,B1,T1,A1,no
    O2,2650,20,B1,T1,A2,no
    O3,2650,20,B1,T1,A3,no
    O4,2650,20,B1,T1,A4,no
    N1,2500,20,B2,T2,A1,no
    N2,2500,20,B2,T2,A2,no
    N3,2500,20,B2,T2,A3,no
    N4,2500,20,B2,T2,A4,no
    N5,2500,20,B2,T2,A5,no
    N6,2500,20,B2,T2,A6,no

    design,quantity,series,parallel,min_cell_mah,max_cell_mah,max_cell_mohm,cell_spread_mah,cell_spread_mohm,group_spread_mah
    torch,2,3,1,2400,2700,25,50,3,10
    drill,2,2,2,2400,2700,25,50,3,10
    saw,1,2,2,2400,2700,25,50,3,10

**The right answer:** two torches, one drill and no saw. NOTES.md says "Where there are too few cells for all, repairs come first, and then the design that's listed first", and README.md lists designs "most important first". The search needn't try everything, but drill and saw have the same layout and limits, so the pack that this run found for saw is a drill.

**What it did:** it issued two torches, no drill, and saw-1 of O1 to O4.

Ordering more of a design can also get fewer of it, with the earlier designs filled either way:
- Leave out saw. An order for one drill is filled, but an order for two gets none, with "too few similar cells left".
- In 4,000 drawn stocks of 80 to 1,250 cells, with two or three designs, the last design was short in 1,769. In 44 of those, a copy of it that was listed after it got packs while it stayed short. In 67, ordering fewer got more packs.
- In one stock of 759 cells, an order for 11 got 5, though an order for 1,000 got 17. With all the cells called one batch it got its 11, though NOTES.md says "Filling an order comes before using older stock".

### Bug: repairs take minutes when the new batch is a little stronger than the old
Save this as stock.py. It writes 50,000 cells of about 2500 mAh. Given a capacity, it quarantines a tenth of them, and adds 50,000 newer cells of about that capacity.

    import random, sys
    random.seed(1)
    with open("cells.csv", "w") as f:
        print("id,capacity_mah,resistance_mohm,batch,tray,slot,quarantined", file=f)
        means = [2500] + [int(mean) for mean in sys.argv[1:]]
        for b, mean in enumerate(means, 1):
            for i in range(50000):
                mah, mohm, luck = random.gauss(mean, 4), random.gauss(20, 0.5), random.random()
                failed = "yes" if b < len(means) and luck < 0.1 else "no"
                print(f"C{b}-{i},{mah:.0f},{mohm:.1f},B{b},T{b},A{i},{failed}", file=f)

With the one design `drill,5000,5,2,2400,2700,25,50,3,10`, run:

    echo design,pack,group,cell > packs.csv
    python3 stock.py
    cellmatch cells.csv designs.csv --record packs.csv --save
    python3 stock.py 2540
    cellmatch cells.csv designs.csv --record packs.csv

**The right answer:** a plan in seconds. README.md says that 100,000 cells "usually take a few seconds" and "Repairs take about as long". Its exceptions are a group spread that can hardly be met, and thousands of packs that have lost every cell. Here the first run meets the spread easily, and most damaged packs have lost one or two cells of ten.

**What it did:** the second run took 155 s, to repair 3 packs and leave 3,254 on hold. With 2500 in place of 2540 it repaired all 3,257 in 1 s, and with 2570 it held them all in 0.3 s. A hold isn't saved, so every later run has those packs to try again.

Similar stocks, timed four at once on four cores:
- With a fifth of the cells failed, it was stopped after 280 s. Half as many cells and packs took 64 s.
- With 5% failed, as in the ticket, 961 packs of 13s4p took 106 s.

### Gaps, for the owner to decide
- **A record whose ids have lost their leading zeros frees every cell.** A spreadsheet does that to numeric ids. Rename the example's cells 0001 to 0014, save, strip the record's zeros, and order a second drill. All three packs count as shipped, drill-2 is made of drill-1's six cells, and the run saves and exits with 0. This is another way into the first review's gap about packs that count as shipped.
- **Ditto marks in an ignored column drop cells without a word.** Add a `note` column to the example, with a lone `"` for C02 and for C03. C03 is then nowhere in the plan, and torch is short. Any rows between the two marks go too. That's valid CSV, for a note of several lines.
- **An emptied slot can't be refilled until its pack ships.** Save the example, and list a new cell in T1 A1, from which C01 was picked. The run is refused, since C01 has to stay listed, and needs a slot.
- **A saved plan can't be printed again.** `--save | head -3` saves the example's packs, and the next run has no maps or picking order for them. The record still gives their groups.
- **Of two `--record` options, the first is ignored,** with no warning.

### What else was tried, with nothing wrong
- About 30 runs of 100,000 cells with no record: identical cells, two grades, capacities rounded to 10 mAh, a drifting line, an age for each cell, salvaged stock of 2000 to 3500 mAh, up to 40 competing designs, packs such as 416s2p and 1s20000p, and every number at its upper limit. None panicked. Pairs matched to 0.1 mAh and 0.02 mOhm took 70 s, which is the accepted gap about tight spreads. The next slowest took 17 s.
- A full disk for the plan, which exits with 3 and saves nothing. A saved record keeps its permissions. A hard link to it keeps the old contents, as with any file that's replaced whole.
- `-`, `/dev/stdin`, a folder and an empty name as files, the two lists swapped, `--save=false`, lines that end in CR alone, ids that start with `#` or `=`, and a layout changed under recorded packs.
