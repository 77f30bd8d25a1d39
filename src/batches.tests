import ./plans { Order, Pack }
import ./samples
import ./stock { Cell }

test "a batch is as old as its oldest cell, whatever its name" {
  listed = [("B1", 2), ("A", 3), ("B200", 1), ("A", 1), ("Z30", 0)]
  cells = listed.map(((batch, age_rank)) => Cell { ..samples.cell(2500, 20, age_rank), batch })
  order = Order { design: samples.design(2, 1), packs: [Pack { groups: [[3], [4]] }] }
  plan = plans.approve(cells, [order]) else panic("this pack keeps the rules")

  expect oldest_first(plan).map(batch => "{batch.name} {batch.packed_count}/{batch.cell_count}")
    == ["Z30 1/1", "B200 0/1", "A 1/2", "B1 0/1"]
}
