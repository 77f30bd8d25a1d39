// Puts older cells that were left over in the places of newer ones. The planner gives up on age
// when it has to, and this wins back what it can without losing a pack.
import ./balance
import ./designs { Design }
import ./plans { CellIndex, Order, Pack }
import ./readings { Reading }
import ./similar { Tolerance }
import ./stock { Cell }

// A cell in a pack. Another may take its seat if the group's total stays within the spread, which
// is so for a capacity from `lowest` to `highest`.
data Seat { cell: Reading, age_rank: Size, lowest: Int, highest: Int }

// Returns the pack's seats, with the newest cells first.
fn seats_of(pack: Pack, design: Design, cells: [Cell]) -> List<Seat> {
  totals = pack.groups.map(group => plans.group_total(group, cells).units)
  rising = totals.sorted()
  var seats = List<Seat>()
  for at, group in pack.groups {
    // Leaving out this group's own total only matters if it's at one end.
    var others = rising[..]
    if totals[at] == rising[0] {
      others = rising[1..]
    } else if totals[at] == rising[rising.size - 1] {
      others = rising[..rising.size - 1]
    }

    for index in group {
      cell = readings.reading_of(index, cells)
      rest = totals[at] - cell.capacity
      (lowest, highest) = if others.is_empty() {
        (Int.min_value(), Int.max_value())
      } else {
        (
          others[others.size - 1] - design.group_spread.units - rest,
          others[0] + design.group_spread.units - rest,
        )
      }

      seats.push(Seat { cell, age_rank: cells[index].age_rank, lowest, highest })
    }
  }

  seats.sorted_by(seat => -seat.age_rank)
}

// Returns the newest cell that the spare could replace, if that's newer than the spare.
fn cell_to_replace(
  seats: [Seat],
  spare: Reading,
  age_rank: Size,
  tolerance: Tolerance,
) -> CellIndex? {
  // If one cell is too unlike the spare, it's the only one that can go. If two are, none can.
  var choices = seats
  if seats.find_where(seat => not tolerance.allows(seat.cell, spare)) is some(at) {
    if seats[at + 1..].any(seat => not tolerance.allows(seat.cell, spare)) { return none }
    choices = seats[at..at + 1]
  }

  seat = try choices.first_where(
    seat => seat.age_rank > age_rank and seat.lowest <= spare.capacity <= seat.highest
  )
  seat.cell.index
}

// Offers each spare to the pack. A cell that's replaced takes the spare's place in the list.
fn rotate_pack(edit pack: Pack, design: Design, edit spares: [Reading], cells: [Cell]) -> Bool {
  tolerance = Tolerance.of(design)
  var seats = seats_of(pack, design, cells), has_changed = false
  for edit spare in spares {
    leaving = cell_to_replace(seats, spare, cells[spare.index].age_rank, tolerance) else continue
    for edit group in pack.groups {
      if group.find(leaving) is some(at) { group[at] = spare.index }
    }

    spare = readings.reading_of(leaving, cells)
    seats = seats_of(pack, design, cells)
    has_changed = true
  }

  if has_changed {
    pack = balance.leveled(
      pack.groups.map(group => group.map(index => readings.reading_of(index, cells)))
    )
  }

  has_changed
}

fn rotate_order(edit order: Order, unused: [CellIndex], cells: [Cell]) -> Bool {
  var spares = readings.accepted_by(order.design, unused, cells), has_changed = false
  spares.sort_by_int(spare => cells[spare.index].age_rank)

  // A spare's place only ever passes to a newer cell, so these ranks stay lower bounds.
  ranks = spares.map(spare => cells[spare.index].age_rank)
  for edit pack in order.packs {
    newest = pack.groups.flatten().map(index => cells[index].age_rank).max()
      else panic("a pack has a cell")
    older_count = ranks.partition_point(rank => rank < newest)
    if rotate_pack(edit pack, order.design, edit spares[..older_count], cells) {
      has_changed = true
    }
  }

  has_changed
}

// Goes on until no unused cell could replace a newer one, and returns true if any did. Each swap
// lowers the sum of the packed cells' age ranks, so this ends.
pub fn use_older_cells(edit orders: List<Order>, cells: [Cell]) -> Bool {
  var has_changed = false
  loop {
    var is_settled = true
    for at in 0..orders.size {
      unused = plans.unused_cells(cells, orders)
      if rotate_order(edit orders[at], unused, cells) { is_settled = false }
    }

    if is_settled { return has_changed }
    has_changed = true
  }
}
