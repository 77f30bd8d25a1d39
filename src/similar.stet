// Finds the largest set of cells that are similar enough to share a pack.
part proofs/coverage, proofs/sweep

import ./designs { Design }
import ./readings { Reading }

// How far apart two cells of one pack may be, in the units of a Reading.
pub data Tolerance { capacity: Size, resistance: Size }

pub fn Tolerance.of(design: Design) -> Tolerance {
  // Where each group is one cell, the group spread limits the cells too.
  capacity = if design.parallel == 1 {
    min(design.capacity_spread, design.group_spread)
  } else {
    design.capacity_spread
  }

  Tolerance { capacity: capacity.units, resistance: design.resistance_spread.units }
}

pub fn Tolerance.allows(self, a: Reading, b: Reading) -> Bool {
  (a.capacity - b.capacity).abs() <= @capacity
    and (a.resistance - b.resistance).abs() <= @resistance
}

// The cells from this capacity and this resistance up to one tolerance above each. Cells are all
// similar to each other just when some window holds them all.
pub spec data Window { capacity: Int, resistance: Int }

pub spec fn is_in(cell: Reading, window: Window, tolerance: Tolerance) -> Bool {
  0 <= cell.capacity - window.capacity <= tolerance.capacity
    and 0 <= cell.resistance - window.resistance <= tolerance.resistance
}

pub spec fn count_in(cells: [Reading], window: Window, tolerance: Tolerance) -> Int {
  cells.count(cell => is_in(cell, window, tolerance))
}

// Counts the ranges that cover each position, as a segment tree. A leaf holds the change in the
// count at its position, node 1 is the root, and node n's children are 2n and 2n + 1.
type Coverage { nodes: List<Span>, leaf_count: Size }
  claim is_tree(@nodes, @leaf_count)

// The sum of a run of changes, and the highest that their running total gets.
data Span { sum: Int = 0, peak: Int = 0 }

fn Coverage.new(position_count: Size) -> Coverage {
  claim position_count < result.leaf_count
  claim every position in 0..result.leaf_count { result.count_at(position) == 0 }

  var leaf_count = 1
  while leaf_count <= position_count { leaf_count *= 2 }

  Coverage { nodes: List.filled(2 * leaf_count, Span {}), leaf_count }
}

fn Coverage.add(edit self, from: Size, to: Size, amount: Int) {
  claim @leaf_count == old @leaf_count
  claim if from <= to {
    every position in 0..@leaf_count {
      @count_at(position)
        == (old self).count_at(position) + if from <= position < to { amount } else { 0 }
    }
  }

  @change_at(from, amount)
  @change_at(to, -amount)
}

fn Coverage.change_at(edit self, position: Size, amount: Int) {
  claim @leaf_count == old @leaf_count
  claim every other in 0..@leaf_count {
    @count_at(other) == (old self).count_at(other) + if position <= other { amount } else { 0 }
  }

  var node = @leaf_count + position
  sum = @nodes[node].sum + amount
  @nodes[node] = Span { sum, peak: sum }
  while node > 1 {
    invariant every other in 1..@leaf_count { other == node / 2 or joins_children(@nodes, other) }

    node /= 2
    left = @nodes[2 * node]
    right = @nodes[2 * node + 1]
    @nodes[node] = Span { sum: left.sum + right.sum, peak: max(left.peak, left.sum + right.peak) }
  }
}

fn Coverage.peak(self) -> Int {
  claim result == @nodes[1].peak
  claim every position in 0..@leaf_count { @count_at(position) <= result } by {
    below_the_peak(@nodes, @leaf_count, @leaf_count, @leaf_count + position)
  }

  @nodes[1].peak
}

fn Coverage.peak_position(self) -> Size {
  claim result < @leaf_count and @count_at(result) == @nodes[1].peak

  var node = 1
  spec var level = 1
  while node < @leaf_count {
    invariant is_power_of_two(level) and level <= node < 2 * level and level <= @leaf_count
    invariant sum_of(@nodes[level..node]) + @nodes[node].peak == @nodes[1].peak

    proof powers_double(level, @leaf_count)
    proof children_have_the_sum(@nodes, @leaf_count, level, node)
    spec level *= 2
    node = if @nodes[2 * node].peak == @nodes[node].peak { 2 * node } else { 2 * node + 1 }
  }

  proof powers_double(level, @leaf_count)
  node - @leaf_count
}

// A cell, with the positions in the sorted resistances at which a window that holds it can start.
data Entry { capacity: Int, from: Size, to: Size }

// Returns an entry for each cell, in order of capacity.
fn entries_of(by_resistance: [Reading], tolerance: Tolerance) -> List<Entry> {
  proved require by_resistance.sorted((a, b) => a.resistance < b.resistance)
  claim are_entries_of(result, by_resistance, tolerance)

  var entries = List<Entry>(), from = 0
  for at, cell in by_resistance {
    invariant 0 <= from <= at
    invariant every window: Window {
      entries_in(entries, by_resistance, window, tolerance)
        == count_in(by_resistance[..at], window, tolerance)
    }

    while by_resistance[from].resistance < cell.resistance - tolerance.resistance {
      invariant from == 0
        or by_resistance[from - 1].resistance < cell.resistance - tolerance.resistance

      from += 1
    }

    entries.push(Entry { capacity: cell.capacity, from, to: at + 1 })
  }

  entries.sort_by_int(entry => entry.capacity)
  entries
}

// Returns as many of the cells as can all be within the tolerance of each other, in their order.
//
// A window of capacities slides up through the cells. For those inside it, the Coverage counts how
// many each window of resistances would hold. That takes O(n log n) time.
pub fn largest_set(cells: [Reading], tolerance: Tolerance) -> List<Reading> {
  claim any window: Window {
    result == cells.filter(cell => is_in(cell, window, tolerance))
  }

  claim every window: Window { count_in(cells, window, tolerance) <= result.size }

  by_resistance = cells.sorted_by(cell => cell.resistance)
  entries = entries_of(by_resistance, tolerance)
  var coverage = Coverage.new(cells.size), first = 0
  var most = 0, low_capacity = 0, low_resistance = 0
  for at, entry in entries {
    invariant 0 <= first <= at
      and cells.size < coverage.leaf_count
      and counts_these(coverage, entries[first..at])
    invariant first == 0
      or entries[first - 1].capacity < entries[at - 1].capacity - tolerance.capacity
    invariant every window: Window {
      entries_in(entries[..at], by_resistance, window, tolerance) <= most
    }

    invariant most <= entries_in(
      entries,
      by_resistance,
      Window { capacity: low_capacity, resistance: low_resistance },
      tolerance,
    )

    coverage.add(entry.from, entry.to, 1)
    while entries[first].capacity < entry.capacity - tolerance.capacity {
      invariant 0 <= first <= at
        and cells.size < coverage.leaf_count
        and counts_these(coverage, entries[first..at + 1])

      coverage.add(entries[first].from, entries[first].to, -1)
      first += 1
    }

    prove every window: Window {
      entries_in(entries[..at + 1], by_resistance, window, tolerance)
        <= max(most, coverage.nodes[1].peak)
    } by {
      no_window_is_fuller(coverage, entries, first, at, by_resistance, window, tolerance)
    }

    if coverage.peak() > most {
      most = coverage.peak()
      low_capacity = entries[first].capacity
      position = coverage.peak_position()
      low_resistance = by_resistance[position].resistance
      proof window_is_as_full(entries, first, at, position, by_resistance, tolerance)
    }
  }

  spec fullest = Window { capacity: low_capacity, resistance: low_resistance }
  prove every window: Window {
    count_in(cells, window, tolerance) == count_in(by_resistance, window, tolerance)
  }

  found = cells.filter(cell => {
    0 <= cell.capacity - low_capacity <= tolerance.capacity
      and 0 <= cell.resistance - low_resistance <= tolerance.resistance
  })

  prove found == cells.filter(cell => is_in(cell, fullest, tolerance))
  prove most <= found.size
  found
}
