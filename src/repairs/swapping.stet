// Fills a damaged pack's gaps all at once, and then swaps the new cells with each other and with
// spares until the groups' totals are close.
import random
import ../balance { Group }
import ../benches { Bench }
import ../designs { Design }
import ../plans { CellIndex }
import ../readings { Reading }
import ../stock { Cell }
import ./damage { Gap, Remains }

// Returns the chosen candidates gap by gap, or none if it finds no way, though there may be one.
// Each candidate is similar to the cells that stay, but the chosen ones have to be like each other
// too.
pub fn search(
  candidates: [Reading],
  remains: Remains,
  design: Design,
  cells: [Cell],
) -> List<CellIndex>? {
  var bench = Bench.new(design, kept_count: remains.kept.size), tried = Set<CellIndex>()
  for cell in candidates { bench.add(cell) }
  for cell in benches.scattered(candidates).sorted_by(each => cells[each.index].age_rank) {
    if tried.has(cell.index) { continue }
    matches = bench.matches_for(cell) else continue
    chosen = fill_gaps(remains.gaps, remains.whole_totals, matches, design.group_spread.units)
    if chosen is not none { return chosen }
    tried.extend(matches.map(each => each.index))
  }

  none
}

// Fills the gaps so that their totals match each other's, and those of the pack's whole groups.
// Only candidates are moved, and the first are preferred.
fn fill_gaps(
  gaps: [Gap],
  whole_totals: [Int],
  candidates: [Reading],
  spread: Int,
) -> List<CellIndex>? {
  require plans.is_within(whole_totals, spread)

  var groups = List<Group>(), dealt = 0
  for gap in gaps {
    groups.push(Group.of(copy candidates[dealt..dealt + gap.missing], fixed_total: gap.total))
    dealt += gap.missing
  }

  var spares = Group.of(copy candidates[dealt..]), rng = random.new(1)
  for _ in 0..=balance.shake_count {
    target = draw_target(whole_totals, spread, edit rng)
    loop {
      balance.level(edit groups)
      if plans.is_within(whole_totals + groups.map(group => group.total), spread) {
        return balance.pack_of(groups).groups.flatten()
      }

      has_traded = match target {
        some(total) => trade_each_toward(total, edit groups, edit spares)
        none => balance.trade_toward_median(edit groups, edit spares)
      }

      if not has_traded { break }
    }

    balance.shake(edit groups, edit spares, edit rng)
  }

  none
}

// Whole groups can't change, so the others aim for the middle of some spread that covers them all.
// Returns none if no group is whole, and the groups then only have to meet each other.
fn draw_target(whole_totals: [Int], spread: Int, edit rng: random.Rng) -> Int? {
  lowest = try whole_totals.min()
  highest = try whole_totals.max()
  rng.between(highest - spread, lowest) + spread / 2
}

// Returns false if no trade brings any group nearer to the target.
fn trade_each_toward(target: Int, edit groups: List<Group>, edit spares: Group) -> Bool {
  var has_traded = false
  for edit group in groups {
    if group.trade_toward(target, edit spares) { has_traded = true }
  }

  has_traded
}
