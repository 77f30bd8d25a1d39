// Puts free cells in the places of recorded ones that have failed. No other cell moves. This goes
// through the packs on hold, and the modules in repairs/ find the cells.
part proofs/repairs

import ./designs { Design }
import ./lost_packs
import ./plans { CellIndex, Order, Pack, Place, Recorded, are_untouched, has_no_repairs }
import ./readings { Reading }
import ./repairs/damage
import ./repairs/older_spares
import ./repairs/several
import ./repairs/single { are_spares }
import ./stock { Cell }

// Returns the pack with all its failed cells replaced, or none if it has to stay on hold.
fn repaired(pack: Pack, design: Design, spares: [Reading], cells: [Cell]) -> Pack? {
  claim if result is some(now) and are_spares(spares, cells) {
    every place: Place {
      not plans.has_failed_at(pack, place, cells)
        or older_spares.none_could_take(spares, place, now, design, cells)
    }
  }

  places = pack.failed_places(cells)
  if places.is_empty() { return none }
  remains = try damage.remains_of(pack, design, cells)
  chosen: List<CellIndex> = match places {
    [only] => [try single.best_for(single.opening_at(only, pack, cells), design, spares, cells)]
    else => try several.replacements_for(remains, design, spares, cells)
  }

  var changed = copy pack
  for turn, place in places { changed.groups[place.group][place.at] = chosen[turn] }
  while older_spares.use_older_spares(edit changed, places, design, spares, cells) {}
  changed
}

fn mark_taken(edit is_taken: [Bool], pack: Pack) {
  claim every index, was_taken in old is_taken {
    is_taken[index] == (was_taken or plans.cells_in_pack(pack).has(index))
  }

  for index in pack.groups.flatten() { is_taken[index] = true }
}

fn repair_order(edit order: Order, free: [CellIndex], cells: [Cell]) {
  claim plans.follows_from(order, old order) and order.packs == old order.packs
  claim if has_no_repairs(old order) {
    every index in free {
      is_recorded_in(order, index) or is_order_settled(index, order, cells)
    }
  }

  var spares = readings.accepted_by(order.design, free, cells)
  spares.sort_by(spare => (cells[spare.index].age_rank, cells[spare.index].place()))
  var is_taken = List.filled(cells.size, false), attempts = lost_packs.Attempts.new()
  for at, edit recorded in order.recorded {
    invariant are_spares(spares, cells)

    invariant every index, was_taken in is_taken {
      not was_taken or any done in 0..at { has_cell(order.recorded[done], index) }
    }

    invariant every index in free {
      index < is_taken.size
        and (is_taken[index]
          or not order.design.accepts(cells[index])
          or any spare in spares { spare.index == index })
    }

    invariant if has_no_repairs(old order) {
      every index in free { is_taken[index] or is_order_settled(index, order, cells) }
    }

    :held(was) = recorded.state else continue
    if attempts.should_skip(was, cells) { continue }
    now = repaired(was, order.design, spares, cells) else {
      attempts.note_failure(was, cells)
      continue
    }

    recorded.state = :repaired(was, now)

    // A free cell was either offered to this repair, or taken by an earlier one, or is refused by
    // the design.
    prove every index in free {
      is_taken[index]
        or has_cell(recorded, index)
        or is_settled(index, recorded, order.design, cells)
    } by {
      refused_cells_are_settled(index, recorded, order.design, cells)
    }

    mark_taken(edit is_taken, now)
    spares.retain(spare => not is_taken[spare.index])
  }
}

// Repairs the packs on hold that it can, in the designs' order and then by number.
pub fn repair_packs(edit orders: List<Order>, cells: [Cell]) {
  claim plans.follow_from(orders, old orders)
  claim if are_untouched(old orders) and keep_good_cells(orders, cells) {
    are_settled(orders, cells)
  }

  for at in 0..orders.size {
    invariant every later in at..orders.size { orders[later] == (old orders)[later] }

    invariant if are_untouched(old orders) and keep_good_cells(orders, cells) {
      are_settled(orders, cells)
    }

    if not orders[at].recorded.any(each => each.state is :held(_)) { continue }
    free = plans.unused_cells(cells, orders)
    spec before = orders
    repair_order(edit orders[at], free, cells)
    prove if are_untouched(old orders) and keep_good_cells(orders, cells) {
      are_settled(orders, cells)
    } by {
      prove keep_good_cells(before, cells)
      one_more_order(before, orders, at, free, cells)
    }
  }
}
