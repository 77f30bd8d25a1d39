// Puts older cells that were left over in the places of newer ones. The planner gives up on age
// when it has to, and this wins back what it can without losing a pack.
part proofs/rotation

import ./balance
import ./designs { Design }
import ./plans { CellIndex, Order, Pack }
import ./readings { Reading }
import ./similar { Tolerance }
import ./stock { Cell }

// No unused cell could take a newer cell's place in any new pack.
pub spec fn no_older_cell_fits_a_new_pack(orders: [Order], cells: [Cell]) -> Bool {
  every order in orders {
    every pack in order.packs {
      every spare in 0..cells.size {
        plans.cells_in_orders(orders).has(spare)
          or not could_replace_newer(spare, pack, order.design, cells)
      }
    }
  }
}

spec fn could_replace_newer(spare: CellIndex, pack: Pack, design: Design, cells: [Cell]) -> Bool {
  any group_at, group in pack.groups {
    any at, index in group {
      index < cells.size
        and spare < cells.size
        and cells[spare].age_rank < cells[index].age_rank
        and plans.is_sound(with_cell_at(pack, group_at, at, spare), design, cells)
    }
  }
}

pub spec fn with_cell_at(pack: Pack, group_at: Size, at: Size, index: CellIndex) -> Pack {
  require group_at < pack.groups.size, at < pack.groups[group_at].size

  Pack { groups: pack.groups.with_item_at(group_at, pack.groups[group_at].with_item_at(at, index)) }
}

// A cell in a pack. Another may take its seat if the group's total stays within the spread, which
// is so for a capacity from `lowest` to `highest`.
data Seat { cell: Reading, age_rank: Size, lowest: Int, highest: Int }

// Returns totals that begin with the lowest of the other groups', and end with the highest.
// Leaving out this group's own total only matters if it's at one end.
fn other_totals(totals: [Int], at: Size, rising: [Int]) -> [Int] {
  from rising
  proved require at < totals.size, is_permutation(rising, totals), rising.sorted((a, b) => a < b)
  claim result.is_empty()
    or (any other, total in totals { other != at and total <= result[0] }
      and any other, total in totals { other != at and total >= result[result.size - 1] })

  if totals[at] == rising[0] { return rising[1..] }
  if totals[at] == rising[rising.size - 1] { return rising[..rising.size - 1] }
  rising
}

// Returns the pack's seats, with the newest cells first.
fn seats_of(pack: Pack, design: Design, cells: [Cell]) -> List<Seat> {
  claim are_seats_of(result, pack, design, cells)

  totals = pack.groups.map(group => plans.group_total(group, cells).units)
  rising = totals.sorted()
  var seats = List<Seat>()
  for at, group in pack.groups {
    invariant seats.map(seat => seat.cell.index) == pack.groups[..at].flat_map(done => done)
    invariant every seat in seats { is_seat_in(seat, pack, design, cells) }

    others = other_totals(totals, at, rising)
    spec before = seats.map(seat => seat.cell.index)
    for place, index in group {
      invariant seats.map(seat => seat.cell.index) == before + group[..place]
      invariant every seat in seats { is_seat_in(seat, pack, design, cells) }

      cell = readings.reading_of(index, cells)
      rest = totals[at] - cell.capacity
      (lowest, highest) = if others.is_empty() {
        (Int.min_value(), Int.max_value())
      } else {
        (
          others[others.size - 1] - design.group_spread.units - rest,
          others[0] + design.group_spread.units - rest,
        )
      }

      seats.push(Seat { cell, age_rank: cells[index].age_rank, lowest, highest })
    }
  }

  seats.sorted_by(seat => -seat.age_rank)
}

// Returns the newest cell that the spare could replace, if that's newer than the spare.
fn cell_to_replace(
  seats: [Seat],
  spare: Reading,
  age_rank: Size,
  tolerance: Tolerance,
) -> CellIndex? {
  claim if result is none {
    every at in 0..seats.size { not is_open(seats, at, spare, age_rank, tolerance) }
  }

  // If one cell is too unlike the spare, it's the only one that can go. If two are, none can.
  var choices = seats
  if seats.find_where(seat => not tolerance.allows(seat.cell, spare)) is some(at) {
    if seats[at + 1..].any(seat => not tolerance.allows(seat.cell, spare)) { return none }
    choices = seats[at..at + 1]
  }

  seat = try choices.first_where(
    seat => seat.age_rank > age_rank and seat.lowest <= spare.capacity <= seat.highest
  )
  seat.cell.index
}

// Offers each spare to the pack. A cell that's replaced takes the spare's place in the list.
fn rotate_pack(edit pack: Pack, design: Design, edit spares: [Reading], cells: [Cell]) -> Bool {
  claim if not result { pack == old pack and spares == old spares }
  claim if not result {
    every spare in spares {
      not readings.matches_its_cell(spare, cells) or is_settled(spare.index, pack, design, cells)
    }
  }

  tolerance = Tolerance.of(design)
  var seats = seats_of(pack, design, cells), has_changed = false
  for edit spare in spares {
    invariant if not has_changed { are_seats_of(seats, pack, design, cells) }

    proof no_seat_is_missed(seats, spare, pack, design, cells)
    leaving = cell_to_replace(seats, spare, cells[spare.index].age_rank, tolerance) else continue
    for edit group in pack.groups {
      if group.find(leaving) is some(at) { group[at] = spare.index }
    }

    spare = readings.reading_of(leaving, cells)
    seats = seats_of(pack, design, cells)
    has_changed = true
  }

  if has_changed {
    pack = balance.leveled(
      pack.groups.map(group => group.map(index => readings.reading_of(index, cells)))
    )
  }

  has_changed
}

fn rotate_order(edit order: Order, unused: [CellIndex], cells: [Cell]) -> Bool {
  claim order.design == old order.design
  claim if not result { order == old order }
  claim if not result {
    every pack in order.packs {
      every index in unused { is_settled(index, pack, order.design, cells) }
    }
  }

  var spares = readings.accepted_by(order.design, unused, cells), has_changed = false
  spares.sort_by_int(spare => cells[spare.index].age_rank)

  // A spare's place only ever passes to a newer cell, so these ranks stay lower bounds.
  ranks = spares.map(spare => cells[spare.index].age_rank)
  spec oldest_first = spares
  for pack_at, edit pack in order.packs {
    invariant if not has_changed { order == old order and spares == oldest_first }
    invariant if not has_changed {
      every done in order.packs[..pack_at] {
        every index in unused { is_settled(index, done, order.design, cells) }
      }
    }

    newest = pack.groups.flatten().map(index => cells[index].age_rank).max()
      else panic("a pack has a cell")
    older_count = ranks.partition_point(rank => rank < newest)
    if rotate_pack(edit pack, order.design, edit spares[..older_count], cells) {
      has_changed = true
    }
  }

  has_changed
}

// Goes on until no unused cell could replace a newer one, and returns true if any did. Each swap
// lowers the sum of the packed cells' age ranks, so this ends. Orders before `first` are left
// alone.
pub fn use_older_cells(edit orders: List<Order>, cells: [Cell], first: Size = 0) -> Bool {
  claim if first == 0 and plans.no_cell_is_used_twice(orders) {
    no_older_cell_fits_a_new_pack(orders, cells)
  }

  claim plans.are_same_orders(orders, old orders)

  var has_changed = false
  loop {
    var is_at_rest = true
    for at in first..orders.size {
      invariant if first == 0 and is_at_rest {
        every order in orders[..at] {
          is_order_settled(order, plans.cells_in_orders(orders), cells)
        }
      }

      if orders[at].packs.is_empty() { continue }
      unused = plans.unused_cells(cells, orders)
      if rotate_order(edit orders[at], unused, cells) { is_at_rest = false }
    }

    proof all_settled(orders, cells)
    if is_at_rest { return has_changed }
    has_changed = true
  }
}
