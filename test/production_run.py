#!/usr/bin/env python3
"""Runs the built program, $PROGRAM, on realistic stock, and checks the plans that it prints."""
import collections
import random

import cellmatch

Cell = collections.namedtuple("Cell", "capacity resistance batch is_quarantined")
Design = collections.namedtuple(
    "Design", "quantity series parallel capacity_spread resistance_spread group_spread"
)


def make_stock(count):
    """Ten batches, each with its own mean capacity. One cell in a hundred is quarantined."""
    rng = random.Random(1)
    means = [rng.gauss(2500, 15) for _ in range(10)]
    batches = [at * 10 // count for at in range(count)]
    return [
        Cell(round(rng.gauss(means[batch], 40)), round(rng.gauss(200, 15)), batch, at % 100 == 7)
        for at, batch in enumerate(batches)
    ]


def run(cells, designs, *options):
    cellmatch.write_cells(
        (at, *cell[:3], at // 100, at % 100, "yes" if cell.is_quarantined else "no")
        for at, cell in enumerate(cells)
    )
    cellmatch.write_designs((at, 2000, 3000, 300, *design) for at, design in enumerate(designs))
    return cellmatch.run(*options, seconds_allowed=300)


def spread(values):
    return max(values) - min(values)


def check_pack(groups, design):
    members = [cell for group in groups.values() for cell in group]
    totals = [sum(cell.capacity for cell in group) for group in groups.values()]
    assert [len(group) for group in groups.values()] == [design.parallel] * design.series
    assert not any(cell.is_quarantined for cell in members)
    assert spread([cell.capacity for cell in members]) <= design.capacity_spread
    assert spread([cell.resistance for cell in members]) <= design.resistance_spread
    assert spread(totals) <= design.group_spread


def plan(cells, designs):
    """Checks the picking order, and returns each design's number of packs and the cells used."""
    result = run(cells, designs)
    picks = result.stdout.split("PICKING ORDER\n")[1].split("\n\n")[0].splitlines()[1:]
    packs = collections.defaultdict(lambda: collections.defaultdict(list))
    used = []
    for _, _, cell, pack, group in map(str.split, picks):
        packs[pack][group].append(cells[int(cell)])
        used.append(int(cell))
    assert used == sorted(set(used))

    counts = [0] * len(designs)
    for name, groups in packs.items():
        at = int(name.split("-")[0])
        counts[at] += 1
        check_pack(groups, designs[at])

    is_filled = counts == [design.quantity for design in designs]
    assert result.returncode == (0 if is_filled else 1), result.stderr
    return counts, [cells[at] for at in used]


def test_mixed_orders_are_filled_from_the_oldest_batches():
    designs = [Design(1, 96, 74, 100, 40, 10), Design(400, 13, 4, 50, 30, 5), Design(1500, 5, 2, 20, 10, 5)]
    counts, used = plan(make_stock(100_000), designs)
    assert counts == [1, 400, 1500], counts

    # The orders need 42,904 cells, and each batch has 9,900 good ones.
    by_batch = collections.Counter(cell.batch for cell in used)
    assert max(by_batch) == 4, by_batch
    assert all(by_batch[batch] >= 9700 for batch in range(4)), by_batch


def test_few_good_cells_are_stranded():
    _, used = plan(make_stock(100_000), [Design(2000, 13, 4, 50, 30, 5)])
    assert len(used) >= 98_700, len(used)
    _, used = plan(make_stock(1000), [Design(20, 13, 4, 50, 30, 5)])
    assert len(used) >= 17 * 52, len(used)


def saved_run(cells, designs, *options):
    """Returns the record's rows, less their blanks, after a run that has to fill every order."""
    result = run(cells, designs, "--record", "packs.csv", "--save", *options)
    assert result.returncode == 0, result.stderr
    with open("packs.csv") as file:
        return [tuple(map(int, line.rstrip(",\n").split(","))) for line in file.readlines()[1:]]


def test_a_large_record_is_repaired():
    designs = [Design(1, 96, 74, 100, 40, 10), Design(400, 13, 4, 50, 30, 5), Design(1500, 5, 2, 20, 10, 5)]
    cells = make_stock(100_000)
    cellmatch.start_record()
    before = saved_run(cells, designs)
    for at in range(0, len(cells), 20):
        cells[at] = cells[at]._replace(is_quarantined=True)
    after = saved_run(cells, designs)

    assert len(before) == len(after) == len({row[3] for row in after}) == 42_904
    packs = collections.defaultdict(lambda: collections.defaultdict(list))
    for was, (design, pack, group, cell) in zip(before, after):
        assert was[:3] == (design, pack, group)
        assert was[3] == cell or cells[was[3]].is_quarantined
        packs[design, pack][group].append(cells[cell])
    for (design, _), groups in packs.items():
        check_pack(groups, designs[design])


def test_half_of_a_large_record_is_dismantled_and_made_again():
    designs = [Design(20_000, 2, 1, 20, 10, 5)]
    cells = make_stock(100_000)
    cellmatch.start_record()
    before = saved_run(cells, designs)
    named = range(2, 20_001, 2)
    after = saved_run(cells, designs, *(f"--dismantle=0-{pack}" for pack in named))

    assert [row for row in after if row[1] in named] == [(0, pack) for pack in named]
    members = [row for row in after if row[1] not in named]
    assert members[:20_000] == [row for row in before if row[1] not in named]
    assert [row[1] for row in members[20_000::2]] == list(range(20_001, 30_001))
    assert len({row[3] for row in members}) == 40_000
    assert saved_run(cells, designs) == after


test_mixed_orders_are_filled_from_the_oldest_batches()
test_few_good_cells_are_stranded()
test_a_large_record_is_repaired()
test_half_of_a_large_record_is_dismantled_and_made_again()
