// Shares similar cells among a pack's groups, and swaps them until the groups' totals are close.
// The search for repairs in repairs/swapping.stet makes the same moves.
import random
import ./designs { Design }
import ./plans { Pack }
import ./readings { Reading }

// How often an arrangement that no single swap improves is shaken up before it's given up on.
pub const shake_count = 40

// The cells are kept in order of capacity, which `best_swap` relies on.
pub type Group { cells: List<Reading>, pub readonly total: Int }

// The positions of one cell in each of two groups. The larger `gain` is, the more the swap helps.
data Swap { heavy_at: Size, light_at: Size, gain: Int }

// The `fixed_total` is that of any other cells in the group, which can't be moved.
pub fn Group.of(take cells: List<Reading>, fixed_total: Int = 0) -> Group {
  cells.sort_by(cell => cell.capacity)
  total = fixed_total + cells.sum(cell => cell.capacity)
  Group { cells, total }
}

// Puts `cell` in place of the one at `at`, and returns the one that was there.
fn Group.exchange(edit self, at: Size, cell: Reading) -> Reading {
  removed = @cells.remove(at)
  @cells.insert(@cells.partition_point(other => other.capacity < cell.capacity), cell)
  @total += cell.capacity - removed.capacity
  removed
}

fn swap_cells(edit first: Group, first_at: Size, edit second: Group, second_at: Size) {
  removed = first.exchange(first_at, second.cells[second_at])
  _ = second.exchange(second_at, removed)
}

// Finds the swap that moves nearest to half of `gap` from `heavy` to `light`. Returns none if every
// swap would move nothing, or the whole gap or more.
fn best_swap(heavy: Group, light: Group, gap: Int) -> Swap? {
  var best: Swap? = none, heavy_at = 0, light_at = 0
  while heavy_at < heavy.cells.size and light_at < light.cells.size {
    moved = heavy.cells[heavy_at].capacity - light.cells[light_at].capacity
    gain = min(moved, gap - moved)
    if gain > (best?.gain else 0) { best = Swap { heavy_at, light_at, gain } }
    if 2 * moved < gap { heavy_at += 1 } else { light_at += 1 }
  }

  best
}

fn find_heaviest(groups: [Group]) -> Size {
  groups.find_max_by(group => group.total) else panic("a pack has a group")
}

fn find_lightest(groups: [Group]) -> Size {
  groups.find_min_by(group => group.total) else panic("a pack has a group")
}

fn spread_of(groups: [Group]) -> Int {
  groups[find_heaviest(groups)].total - groups[find_lightest(groups)].total
}

// Deals the cells in rounds, with each round's largest going to the lightest group. The totals then
// differ by no more than the cells do.
fn deal(cells: [Reading], series: designs.Count) -> List<Group> {
  var groups = List.filled(series, Group.of([]))
  largest_first = cells.sorted_by(cell => -cell.capacity)
  for round in largest_first.chunks(series) {
    groups.sort_by(group => group.total)
    for at, cell in round {
      groups[at].cells.push(cell)
      groups[at].total += cell.capacity
    }
  }

  for edit group in groups { group.cells.reverse() }
  groups
}

// Swaps cells until no swap brings the heaviest or the lightest group closer to any other. Each
// swap lowers the sum of the totals' squares, so this ends, and none widens the spread.
pub fn level(edit groups: List<Group>) {
  loop {
    heaviest = find_heaviest(groups)
    lightest = find_lightest(groups)
    var best: (Size, Size, Swap)? = none
    for other in 0..groups.size {
      for (heavy, light) in [(heaviest, other), (other, lightest)] {
        gap = groups[heavy].total - groups[light].total
        gain_to_beat = if best is some((_, _, swap)) { swap.gain } else { 0 }
        if gap / 2 <= gain_to_beat { continue }
        if best_swap(groups[heavy], groups[light], gap) is some(swap) and swap.gain > gain_to_beat {
          best = (heavy, light, swap)
        }
      }
    }

    (heavy, light, swap) = best else return
    groups.edit_two(
      heavy,
      light,
      (a, b) => swap_cells(edit a, swap.heavy_at, edit b, swap.light_at),
    )
  }
}

// Makes the trade with a spare that brings the group's total nearest to `target`. Returns false if
// none brings it any nearer. There may be far more spares than cells, so they're bisected.
pub fn Group.trade_toward(edit self, target: Int, edit spares: Group) -> Bool {
  var best: (Size, Size)? = none, least_miss = (@total - target).abs()
  for at, cell in @cells {
    ideal = cell.capacity + target - @total
    above = spares.cells.partition_point(spare => spare.capacity < ideal)
    for spare_at in max(above - 1, 0)..min(above + 1, spares.cells.size) {
      miss = (spares.cells[spare_at].capacity - ideal).abs()
      if miss < least_miss {
        best = (at, spare_at)
        least_miss = miss
      }
    }
  }

  (at, spare_at) = best else return false
  swap_cells(edit self, at, edit spares, spare_at)
  true
}

// Trades a spare for a cell of the heaviest or the lightest group, if that brings the group closer
// to the median total. Returns false if no trade does.
pub fn trade_toward_median(edit groups: List<Group>, edit spares: Group) -> Bool {
  // With an even number of groups there are two medians, and each group aims for the farther.
  totals = groups.map(group => group.total).sorted()
  heaviest = find_heaviest(groups)
  lightest = find_lightest(groups)
  groups[heaviest].trade_toward(totals[(totals.size - 1) / 2], edit spares)
    or groups[lightest].trade_toward(totals[totals.size / 2], edit spares)
}

// Swaps a random cell of the heaviest group, and one of the lightest, for any other cell or spare.
pub fn shake(edit groups: List<Group>, edit spares: Group, edit rng: random.Rng) {
  for extreme in [find_heaviest(groups), find_lightest(groups)] {
    at = rng.below(groups[extreme].cells.size)
    other = rng.below(groups.size)
    other_at = rng.below(groups[other].cells.size)
    if other != extreme {
      groups.edit_two(extreme, other, (a, b) => swap_cells(edit a, at, edit b, other_at))
    } else if not spares.cells.is_empty() {
      spare_at = rng.below(spares.cells.size)
      swap_cells(edit groups[extreme], at, edit spares, spare_at)
    }
  }
}

pub fn pack_of(groups: [Group]) -> Pack {
  Pack { groups: groups.map(group => group.cells.map(cell => cell.index)) }
}

// Makes a pack of these groups, with totals that are at least as close as they were.
pub fn leveled(members: [List<Reading>]) -> Pack {
  var groups = members.map(cells => Group.of(cells))
  level(edit groups)
  pack_of(groups)
}

// Makes a pack of the first candidates, and draws on the later ones only if it has to. Returns none
// if it finds no arrangement within the design's group spread, though there may be one.
pub fn arrange(candidates: [Reading], design: Design) -> Pack? {
  require candidates.size >= design.cell_count()

  var groups = deal(candidates[..design.cell_count()], design.series)
  var spares = Group.of(copy candidates[design.cell_count()..])
  var rng = random.new(1)  // The seed is fixed, so that the same files always give the same packs.
  var shakes_left = shake_count
  loop {
    level(edit groups)
    if spread_of(groups) <= design.group_spread.units { return pack_of(groups) }
    if trade_toward_median(edit groups, edit spares) { continue }
    if shakes_left == 0 { return none }
    shakes_left -= 1
    shake(edit groups, edit spares, edit rng)
  }
}
