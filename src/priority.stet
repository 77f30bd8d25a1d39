// Sees that a pack goes to whoever has the first claim on it, whichever search found it.
import ./plans { Order }
import ./stock { Cell }

// No new pack, as it stands, would serve an earlier design that still wants one.
pub spec fn earlier_designs_come_first(orders: [Order], cells: [Cell]) -> Bool {
  every later, order in orders {
    every earlier in 0..later {
      plans.pack_count(orders[earlier]) >= orders[earlier].design.quantity
        or every pack in order.packs { not plans.is_sound(pack, orders[earlier].design, cells) }
    }
  }
}
