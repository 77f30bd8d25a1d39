#!/usr/bin/env python3
"""Times the built program, $PROGRAM, on repairs for which few of 50,000 spares are any use."""
import os
import random
import subprocess

BATCH_SIZE = 50_000

# Each run takes a few seconds. The rest is for a slow or busy machine.
SECONDS_ALLOWED = 45


def write_cells(means, failed_share, places):
    """A batch for each mean capacity. Only the first has failed cells."""
    rng = random.Random(1)
    with open("cells.csv", "w") as file:
        print("id,capacity_mah,resistance_mohm,batch,tray,slot,quarantined", file=file)
        for batch, mean in enumerate(means):
            for at in range(BATCH_SIZE):
                capacity = f"{rng.gauss(mean, 4):.{places}f}"
                resistance = f"{rng.gauss(20, 0.5):.{max(places, 1)}f}"
                flag = "yes" if rng.random() < failed_share and batch == 0 else "no"
                print(f"C{batch}-{at}", capacity, resistance, batch, batch, at, flag, sep=",", file=file)


def run(*options):
    command = [os.environ["PROGRAM"], "cells.csv", "designs.csv", "--record", "packs.csv", *options]
    result = subprocess.run(command, capture_output=True, text=True, timeout=SECONDS_ALLOWED)
    assert result.returncode == (1 if "orders are short" in result.stderr else 0), result.stderr
    return result.stdout


def check_repairs(at_least, new_mean, series=5, parallel=2, failed_share=0.1, places=0):
    """Saves packs of about 2500 mAh, and repairs them from a batch of about `new_mean`."""
    with open("designs.csv", "w") as file:
        print(
            "design,quantity,series,parallel,min_cell_mah,max_cell_mah,max_cell_mohm,"
            "cell_spread_mah,cell_spread_mohm,group_spread_mah",
            file=file,
        )
        quantity = BATCH_SIZE // (series * parallel)
        print(f"drill,{quantity},{series},{parallel},2400,2700,25,50,3,10", file=file)
    with open("packs.csv", "w") as file:
        print("design,pack,group,cell", file=file)
    write_cells([2500], 0, places)
    run("--save")
    write_cells([2500, new_mean], failed_share, places)
    repaired = {line.split()[0] for line in run().splitlines() if " out, " in line}
    assert len(repaired) >= at_least, len(repaired)


def test_a_stronger_batch():
    check_repairs(3, new_mean=2540)
    check_repairs(903, new_mean=2520)
    check_repairs(3257, new_mean=2500)


def test_other_ways_for_few_spares_to_fit():
    check_repairs(871, new_mean=2480)
    check_repairs(727, new_mean=2520, places=3)
    check_repairs(948, new_mean=2520, failed_share=0.2)
    check_repairs(247, new_mean=2520, series=13, parallel=4, failed_share=0.05)
    check_repairs(2951, new_mean=2520, series=2, parallel=5, failed_share=0.2)


test_other_ways_for_few_spares_to_fit()
test_a_stronger_batch()
