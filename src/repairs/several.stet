// Finds replacements for a pack that has several failed cells, by two searches.
//
// Swapping has the first say, since it copes with large packs, and leaves more of the rare cells
// for later ones. But it's slow to give up, and spares that don't fit can lead it astray.
// Backtracking can tell when swapping isn't worth trying, and finds repairs that it misses.
import ../designs { Design }
import ../plans { CellIndex }
import ../readings { Reading }
import ../similar { Tolerance }
import ../stock { Cell }
import ./backtracking
import ./damage { Remains }
import ./ranges { range_of, spread_with }
import ./swapping

// Each round looks at this many times as many spares as the one before.
const widening = 4

// Returns a cell for each failed one. It looks among the oldest few spares first, and then at more.
pub fn replacements_for(
  remains: Remains,
  design: Design,
  spares: [Reading],
  cells: [Cell],
) -> List<CellIndex>? {
  candidates = similar_to_kept(remains, design, spares)
  var count = (design.cell_count() - remains.kept.size) * widening
  var chosen = by_swapping_first(candidates.first_items(count), remains, design, cells)
  while chosen is none and count < candidates.size {
    count *= widening
    chosen = by_backtracking_first(candidates.first_items(count), remains, design, cells)
  }

  chosen
}

fn similar_to_kept(remains: Remains, design: Design, spares: [Reading]) -> List<Reading> {
  tolerance = Tolerance.of(design)
  capacities = range_of(remains.kept.map(cell => cell.capacity))
  resistances = range_of(remains.kept.map(cell => cell.resistance))
  spares.filter(
    spare => spread_with(capacities, spare.capacity) <= tolerance.capacity
      and spread_with(resistances, spare.resistance) <= tolerance.resistance
  )
}

// Most repairs only need swapping among a few spares, which is quicker than asking if there's any.
fn by_swapping_first(
  candidates: [Reading],
  remains: Remains,
  design: Design,
  cells: [Cell],
) -> List<CellIndex>? {
  if swapping.search(candidates, remains, design, cells) is some(chosen) { return chosen }
  :found(fit) =
    backtracking.search(remains.gaps, remains.whole_totals, candidates, design) else return none
  placed_by_swapping(fit, candidates, remains, design, cells)
}

// Among more spares, swapping is only tried if backtracking hasn't ruled out every repair.
fn by_backtracking_first(
  candidates: [Reading],
  remains: Remains,
  design: Design,
  cells: [Cell],
) -> List<CellIndex>? {
  outcome = backtracking.search(remains.gaps, remains.whole_totals, candidates, design)
  if outcome is :impossible { return none }
  if swapping.search(candidates, remains, design, cells) is some(chosen) { return chosen }
  :found(fit) = outcome else return none
  placed_by_swapping(fit, candidates, remains, design, cells)
}

// The cells that backtracking found go where they would have gone if there were no other spares.
fn placed_by_swapping(
  fit: [Reading],
  candidates: [Reading],
  remains: Remains,
  design: Design,
  cells: [Cell],
) -> List<CellIndex> {
  indexes = fit.map(cell => cell.index)
  members = Set.of(indexes)
  swapping.search(candidates.filter(cell => members.has(cell.index)), remains, design, cells)
    else indexes
}
