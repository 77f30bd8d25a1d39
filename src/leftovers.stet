// Says why each cell that's in no pack was left over.
import ./benches { Bench }
import ./designs { Objection }
import ./plans { CellIndex, Order, Plan }
import ./readings
import ./stock { Cell }

// Why one design didn't use a cell.
pub type Reason =
  | refused(Objection)
  | not_needed       // The order was filled without it.
  | too_few_similar  // No pack's worth of similar cells that includes it is left.
  | unbalanced       // There are enough, but no arrangement within the group spread was found.

// There's a reason for each order in the plan.
pub data Leftover { index: CellIndex, reasons: List<Reason> }

// A reason is true only if none that's listed before it applies.
spec fn is_true(reason: Reason, cell: Cell, order: Order) -> Bool {
  design = order.design
  is_in_range = design.min_capacity <= cell.capacity <= design.max_capacity
  is_usable = not cell.is_quarantined and is_in_range and cell.resistance <= design.max_resistance
  match reason {
    :refused(:quarantined) => cell.is_quarantined
    :refused(:low_capacity) => not cell.is_quarantined and cell.capacity < design.min_capacity
    :refused(:high_capacity) => not cell.is_quarantined
      and cell.capacity >= design.min_capacity
      and cell.capacity > design.max_capacity
    :refused(:high_resistance) =>
      not cell.is_quarantined and is_in_range and cell.resistance > design.max_resistance
    :not_needed => is_usable and order.packs.size == design.quantity
    :too_few_similar | :unbalanced => is_usable and order.packs.size < design.quantity
  }
}

// Returns the cells that are in no pack, in the order that they lie in their trays.
pub fn leftovers_of(plan: Plan) -> List<Leftover> {
  // Every cell is either in a pack or listed here, and never both.
  claim every index in 0..plan.cells.size {
    result.any(each => each.index == index) != plans.cells_in_orders(plan.orders).has(index)
  }

  claim result.all_distinct(each => each.index)
  claim every each in result {
    each.index < plan.cells.size
      and each.reasons.size == plan.orders.size
      and every at, reason in each.reasons {
        is_true(reason, plan.cells[each.index], plan.orders[at])
      }
  }

  var unused = plans.unused_cells(plan.cells, plan.orders)
  unused.sort_by(index => plan.cells[index].place())
  matchable = plan.orders.map(order => matchable_cells(order, unused, plan.cells))
  unused.map(index => Leftover {
    index,
    reasons: List.filled_by(
      plan.orders.size,
      at => reason_for(plan.cells[index], plan.orders[at], matchable[at].has(index)),
    ),
  })
}

fn reason_for(cell: Cell, order: Order, is_matchable: Bool) -> Reason {
  claim if order.packs.size <= order.design.quantity { is_true(result, cell, order) }

  if order.design.objection_to(cell) is some(objection) { return :refused(objection) }
  if order.shortfall() == 0 { return :not_needed }
  if is_matchable { :unbalanced } else { :too_few_similar }
}

// Returns the unused cells that are among enough similar ones for a pack that the order lacks.
fn matchable_cells(order: Order, unused: [CellIndex], cells: [Cell]) -> Set<CellIndex> {
  var matchable = Set<CellIndex>()
  if order.shortfall() == 0 { return matchable }

  accepted = readings.accepted_by(order.design, unused, cells)
  var bench = Bench.new(order.design)
  for cell in accepted { bench.add(cell) }
  for cell in benches.scattered(accepted) {
    if not matchable.has(cell.index) and bench.matches_for(cell) is some(matches) {
      matchable.extend(matches.map(each => each.index))
    }
  }

  matchable
}
