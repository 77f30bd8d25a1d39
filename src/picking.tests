import ./plans { Order, Pack }
import ./samples
import ./stock { Cell }

test "goes tray by tray and slot by slot, across all the packs" {
  places = [("T10", "A1"), ("T2", "A10"), ("t2", "B1"), ("T2", "A9"), ("T1", "A1")]
  cells = places.map(((tray, slot)) => Cell { ..samples.cell(2500), tray, slot })
  orders = [
    Order { design: samples.design(2, 1), packs: [Pack { groups: [[0], [1]] }] },
    Order {
      design: samples.design(1, 1, 2),
      packs: [Pack { groups: [[2]] }, Pack { groups: [[3]] }],
    },
  ]
  plan = plans.approve(cells, orders) else panic("these packs keep the rules")

  expect picking_order(plan) == [
    Pick { index: 3, order: 1, pack: 2, group: 0 },
    Pick { index: 1, order: 0, pack: 1, group: 1 },
    Pick { index: 2, order: 1, pack: 1, group: 0 },
    Pick { index: 0, order: 0, pack: 1, group: 0 },
  ]
}
