#!/usr/bin/env python3
"""Times the built program, $PROGRAM, on repairs for which few of 50,000 spares are any use."""
import random

import cellmatch

BATCH_SIZE = 50_000

# Each run takes a few seconds. The rest is for a slow or busy machine.
SECONDS_ALLOWED = 45


def make_stock(means, failed_share, places):
    """A batch for each mean capacity. Only the first has failed cells."""
    rng = random.Random(1)
    for batch, mean in enumerate(means):
        for at in range(BATCH_SIZE):
            capacity = f"{rng.gauss(mean, 4):.{places}f}"
            resistance = f"{rng.gauss(20, 0.5):.{max(places, 1)}f}"
            flag = "yes" if rng.random() < failed_share and batch == 0 else "no"
            yield f"C{batch}-{at}", capacity, resistance, batch, batch, at, flag


def run(*options):
    result = cellmatch.run("--record", "packs.csv", *options, seconds_allowed=SECONDS_ALLOWED)
    assert result.returncode == (1 if "orders are short" in result.stderr else 0), result.stderr
    return result.stdout


def check_repairs(at_least, new_mean, series=5, parallel=2, failed_share=0.1, places=0):
    """Saves packs of about 2500 mAh, and repairs them from a batch of about `new_mean`."""
    quantity = BATCH_SIZE // (series * parallel)
    cellmatch.write_designs([("drill", 2400, 2700, 25, quantity, series, parallel, 50, 3, 10)])
    cellmatch.start_record()
    cellmatch.write_cells(make_stock([2500], 0, places))
    run("--save")
    cellmatch.write_cells(make_stock([2500, new_mean], failed_share, places))
    repaired = {line.split()[0] for line in run().splitlines() if " out, " in line}
    assert len(repaired) >= at_least, len(repaired)


def test_a_stronger_batch():
    check_repairs(3, new_mean=2540)
    check_repairs(903, new_mean=2520)
    check_repairs(3257, new_mean=2500)


def test_other_ways_for_few_spares_to_fit():
    check_repairs(871, new_mean=2480)
    check_repairs(727, new_mean=2520, places=3)
    check_repairs(948, new_mean=2520, failed_share=0.2)
    check_repairs(247, new_mean=2520, series=13, parallel=4, failed_share=0.05)
    check_repairs(2951, new_mean=2520, series=2, parallel=5, failed_share=0.2)


test_other_ways_for_few_spares_to_fit()
test_a_stronger_batch()
