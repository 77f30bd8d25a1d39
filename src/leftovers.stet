// Says why each cell that's in no pack was left over.
import ./benches { Bench }
import ./designs { Objection }
import ./plans { CellIndex, Order, Plan }
import ./readings
import ./stock { Cell }

// Why one design didn't use a cell.
pub type Reason =
  | refused(Objection)
  | not_needed       // The order was filled without it.
  | too_few_similar  // No pack's worth of similar cells that includes it is left.
  | unbalanced       // There are enough, but no arrangement within the group spread was found.

// There's a reason for each order in the plan.
pub data Leftover { index: CellIndex, reasons: List<Reason> }

// Returns the cells that are in no pack, in the order that they lie in their trays.
pub fn leftovers_of(plan: Plan) -> List<Leftover> {
  // Every cell is either in a pack or listed here, and never both.
  claim every index in 0..plan.cells.size {
    result.any(each => each.index == index) != plans.cells_in_orders(plan.orders).has(index)
  }

  var unused = plans.unused_cells(plan.cells, plan.orders)
  unused.sort_by(index => plan.cells[index].place())
  matchable = plan.orders.map(order => matchable_cells(order, unused, plan.cells))
  unused.map(index => Leftover {
    index,
    reasons: List.filled_by(
      plan.orders.size,
      at => reason_for(plan.cells[index], plan.orders[at], matchable[at].has(index)),
    ),
  })
}

fn reason_for(cell: Cell, order: Order, is_matchable: Bool) -> Reason {
  if order.design.objection_to(cell) is some(objection) { return :refused(objection) }
  if order.shortfall() == 0 { return :not_needed }
  if is_matchable { :unbalanced } else { :too_few_similar }
}

// Returns the unused cells that are among enough similar ones for a pack that the order lacks.
fn matchable_cells(order: Order, unused: [CellIndex], cells: [Cell]) -> Set<CellIndex> {
  var matchable = Set<CellIndex>()
  if order.shortfall() == 0 { return matchable }

  accepted = readings.accepted_by(order.design, unused, cells)
  var bench = Bench.new(order.design)
  for cell in accepted { bench.add(cell) }
  for cell in benches.scattered(accepted) {
    if not matchable.has(cell.index) and bench.matches_for(cell) is some(matches) {
      matchable.extend(matches.map(each => each.index))
    }
  }

  matchable
}
