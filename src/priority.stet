// Sees that a new pack goes to the first design that wants it, whichever one's search found it.
import ./plans { Order, Pack }
import ./stock { Cell }

// No new pack, as it stands, would serve an earlier design that still wants one.
pub spec fn earlier_designs_come_first(orders: [Order], cells: [Cell]) -> Bool {
  every later, order in orders {
    every earlier in 0..later { not has_pack_for(orders[earlier], order, cells) }
  }
}

spec fn has_pack_for(earlier: Order, later: Order, cells: [Cell]) -> Bool {
  plans.pack_count(earlier) < earlier.design.quantity
    and any pack in later.packs { plans.is_sound(pack, earlier.design, cells) }
}

// Gives each new pack to the first earlier order that wants one and that it would serve, and
// returns true if any moved. Only the packs of the orders from `first` on are looked at.
pub fn hand_over(edit orders: List<Order>, cells: [Cell], first: Size = 0) -> Bool {
  claim plans.are_same_orders(orders, old orders)
  claim if not result { orders == old orders }
  claim if not result and first == 0 { earlier_designs_come_first(orders, cells) }

  var has_changed = false
  for later in first..orders.size {
    invariant if not has_changed and first == 0 {
      earlier_designs_come_first(orders[..later], cells)
    }

    if orders[later].packs.is_empty() { continue }
    for earlier in 0..later {
      invariant if not has_changed {
        every done in 0..earlier { not has_pack_for(orders[done], orders[later], cells) }
      }

      packs = packs_for(orders[earlier], orders[later], cells)
      if packs.is_empty() { continue }
      leaving = Set.of(packs)
      orders[later].packs.retain(pack => not leaving.has(pack))
      orders[earlier].packs.append(packs)
      has_changed = true
    }
  }

  has_changed
}

fn packs_for(earlier: Order, later: Order, cells: [Cell]) -> List<Pack> {
  claim result.is_empty() == not has_pack_for(earlier, later, cells)

  wanted_count = earlier.wanted_count()
  if wanted_count <= 0 { return [] }
  later.packs.filter(pack => pack.meets(earlier.design, cells)).first_items(wanted_count)
}
