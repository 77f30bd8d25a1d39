// Says why each cell that's in no pack was left over.
part proofs/reasons

import ./benches { Bench }
import ./designs { Design, Objection }
import ./plans { CellIndex, Order, Plan }
import ./readings { Reading }
import ./similar { Tolerance, Window }
import ./stock { Cell }

// Why one design didn't use a cell.
pub type Reason =
  | refused(Objection)
  | not_needed       // No more new packs are wanted.
  | too_few_similar  // No pack's worth of similar cells that includes it is left.
  | unbalanced       // There are enough, but no arrangement within the group spread was found.

// There's a reason for each order in the plan.
pub data Leftover { index: CellIndex, reasons: List<Reason> }

// A reason is true only if none that's listed before it applies. `left` is all the leftovers.
spec fn is_right_reason(
  reason: Reason,
  cell: Cell,
  order: Order,
  left: [CellIndex],
  cells: [Cell],
) -> Bool {
  design = order.design
  is_in_range = design.min_capacity <= cell.capacity <= design.max_capacity
  pack_count = plans.pack_count(order)
  is_wanted = is_usable(cell, design) and pack_count < design.quantity
  match reason {
    :refused(:quarantined) => cell.is_quarantined
    :refused(:low_capacity) => not cell.is_quarantined and cell.capacity < design.min_capacity
    :refused(:high_capacity) => not cell.is_quarantined
      and cell.capacity >= design.min_capacity
      and cell.capacity > design.max_capacity
    :refused(:high_resistance) =>
      not cell.is_quarantined and is_in_range and cell.resistance > design.max_resistance
    :not_needed => is_usable(cell, design) and pack_count == design.quantity
    :too_few_similar => is_wanted and not has_enough_like(cell, design, left, cells)
    :unbalanced => is_wanted and has_enough_like(cell, design, left, cells)
  }
}

spec fn is_usable(cell: Cell, design: Design) -> Bool {
  not cell.is_quarantined
    and design.min_capacity <= cell.capacity <= design.max_capacity
    and cell.resistance <= design.max_resistance
}

// Some window as wide as the design's spreads holds the cell, and a pack's worth of leftovers.
spec fn has_enough_like(cell: Cell, design: Design, left: [CellIndex], cells: [Cell]) -> Bool {
  any window: Window {
    fits(cell, window, design)
      and left.count(index => index < cells.size and fits(cells[index], window, design))
        >= design.series * design.parallel
  }
}

spec fn fits(cell: Cell, window: Window, design: Design) -> Bool {
  above = cell.capacity.units - window.capacity
  is_usable(cell, design)
    and 0 <= above <= design.capacity_spread.units
    and (design.parallel > 1 or above <= design.group_spread.units)
    and 0 <= cell.resistance.units - window.resistance <= design.resistance_spread.units
}

// Returns the cells that are in no pack, in the order that they lie in their trays.
pub fn leftovers_of(plan: Plan) -> List<Leftover> {
  // Every cell is either in a pack or listed here, and never both.
  claim every index in 0..plan.cells.size {
    result.any(each => each.index == index) != plans.cells_in_orders(plan.orders).has(index)
  }

  claim result.all_distinct(each => each.index)
  claim every each in result {
    each.index < plan.cells.size
      and each.reasons.size == plan.orders.size
      and every at, reason in each.reasons {
        is_right_reason(
          reason,
          plan.cells[each.index],
          plan.orders[at],
          result.map(other => other.index),
          plan.cells,
        )
      }
  }

  var unused = plans.unused_cells(plan.cells, plan.orders)
  unused.sort_by(index => plan.cells[index].place())
  matchable = plan.orders.map(order => matchable_cells(order, unused, plan.cells))
  is_wanted = plan.orders.map(order => order.wanted_count() > 0)
  listed = unused.map(index => Leftover {
    index,
    reasons: List.filled_by(
      plan.orders.size,
      at => reason_for(
        plan.cells[index],
        plan.orders[at].design,
        is_wanted[at],
        matchable[at].has(index),
      ),
    ),
  })

  prove listed.map(each => each.index) == unused
  listed
}

fn reason_for(cell: Cell, design: Design, is_wanted: Bool, is_matchable: Bool) -> Reason {
  if design.objection_to(cell) is some(objection) { return :refused(objection) }
  if not is_wanted { return :not_needed }
  if is_matchable { :unbalanced } else { :too_few_similar }
}

// Returns the unused cells that are among enough similar ones for a pack that the order lacks.
fn matchable_cells(order: Order, unused: [CellIndex], cells: [Cell]) -> Set<CellIndex> {
  claim if plans.pack_count(order) != order.design.quantity {
    every index in unused {
      index < cells.size
        and (not is_usable(cells[index], order.design)
          or result.has(index) == has_enough_like(cells[index], order.design, unused, cells))
    }
  }

  var matchable = Set<CellIndex>()
  if order.wanted_count() == 0 { return matchable }

  accepted = readings.accepted_by(order.design, unused, cells)
  var bench = Bench.new(order.design)
  spec tolerance = bench.tolerance
  spec pack_size = bench.pack_size
  for at, cell in accepted {
    invariant bench.cells == accepted[..at]
      and bench.tolerance == tolerance
      and bench.pack_size == pack_size

    bench.add(cell)
  }

  queue = benches.scattered(accepted)
  for at, cell in queue {
    invariant bench.cells == accepted
      and bench.tolerance == tolerance
      and bench.pack_size == pack_size
    invariant every each in accepted {
      not matchable.has(each.index) or benches.is_among(pack_size, accepted, each, tolerance)
    }

    invariant every done in queue[..at] {
      matchable.has(done.index) or not benches.is_among(pack_size, accepted, done, tolerance)
    }

    if not matchable.has(cell.index) and bench.matches_for(cell) is some(matches) {
      prove every other in matches { benches.is_among(pack_size, accepted, other, tolerance) }
      prove every each in accepted {
        every other in matches { other.index != each.index or other == each }
      }

      matchable.extend(matches.map(each => each.index))
    }
  }

  prove every each in accepted {
    matchable.has(each.index) == has_enough_like(cells[each.index], order.design, unused, cells)
  } by {
    prove queue.has(each)
    readings_tell_the_same(each, accepted, order.design, unused, cells)
  }

  matchable
}
