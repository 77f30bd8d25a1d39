// Makes the whole plan: first the repairs, and then each design's new packs in its turn.
import ./lost_packs
import ./offers
import ./plans { Order, Plan }
import ./priority
import ./rearranging
import ./repairs
import ./repairs/older_spares
import ./room
import ./rotation
import ./stock { Cell }

// Each design gets all the packs that it can before the next is looked at, and room is made for a
// later one only if that lowers no earlier order's count.
fn share_stock(cells: [Cell], given: [Order]) -> List<Order> {
  claim plans.are_same_orders(result, given)

  var orders = copy given, easy = List<Size>()
  for at in 0..given.size {
    offers.add_packs(edit orders, at, offers.Sequence.all, cells)
    rearranging.rearrange(edit orders, cells, first: at, last: at)
    if orders[at].wanted_count() == 0 {
      easy.push(at)
    } else if not easy.is_empty() {
      orders = room.Shortage { orders, last: at, easy, cells }.with_most_room()
    }
  }

  orders
}

pub fn make_plan(cells: [Cell], given: [Order]) -> Plan {
  // The packs are judged by the cells and designs that were given, and not by altered copies.
  claim result.cells == cells and plans.follow_from(result.orders, given)
  claim rotation.no_older_cell_fits_a_new_pack(result.orders, result.cells)
  claim if plans.are_untouched(given) {
    older_spares.no_older_cell_fits_a_repair(result.orders, result.cells)
  }

  claim priority.earlier_designs_come_first(result.orders, result.cells)
  claim lost_packs.lost_packs_come_first(result.orders, result.cells)

  var repaired = copy given
  repairs.repair_packs(edit repaired, cells)
  var orders = share_stock(cells, lost_packs.set_aside(repaired, cells))

  // Each order was rearranged in its turn. The claims rest on this pass over them all.
  loop {
    _ = rotation.use_older_cells(edit orders, cells)
    if not priority.hand_over(edit orders, cells) { break }
  }

  // The search isn't proved to keep the rules, and the proofs about older cells need to know that
  // it has: no cell is used twice, and no repair has moved a good one. So the draft is approved for
  // their sake, and then the plan that's rebuilt from it is approved in order to be issued.
  draft = approved(cells, orders)
  proof repairs.new_packs_unsettle_nothing(repaired, draft)
  plan = approved(cells, lost_packs.rebuilt(repaired, draft.orders, cells))
  proof lost_packs.rules_still_hold(plan.orders, repaired, draft.orders, cells)
  plan
}

fn approved(cells: [Cell], take orders: List<Order>) -> Plan {
  plans.approve(cells, orders) else panic("the search only proposes packs that keep the rules")
}
