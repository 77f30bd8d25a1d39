// Why `largest_set` misses no window: when the sweep comes to a window's last entry, all of that
// window's entries are in the Coverage, and they all cover one position.
part of similar

spec fn is_entry_of(entry: Entry, by_resistance: [Reading], tolerance: Tolerance) -> Bool {
  cell = by_resistance.get(entry.to - 1) else return false
  lowest = cell.resistance - tolerance.resistance
  entry.capacity == cell.capacity
    and entry.from < entry.to
    and by_resistance[entry.from].resistance >= lowest
    and (entry.from == 0 or by_resistance[entry.from - 1].resistance < lowest)
}

spec fn are_entries_of(entries: [Entry], by_resistance: [Reading], tolerance: Tolerance) -> Bool {
  by_resistance.sorted((a, b) => a.resistance < b.resistance)
    and entries.sorted((a, b) => a.capacity < b.capacity)
    and every entry in entries { is_entry_of(entry, by_resistance, tolerance) }
    and every window: Window {
      entries_in(entries, by_resistance, window, tolerance)
        == count_in(by_resistance, window, tolerance)
    }
}

spec fn is_entry_in(
  entry: Entry,
  by_resistance: [Reading],
  window: Window,
  tolerance: Tolerance,
) -> Bool {
  by_resistance.get(entry.to - 1) is some(cell) and is_in(cell, window, tolerance)
}

spec fn entries_in(
  entries: [Entry],
  by_resistance: [Reading],
  window: Window,
  tolerance: Tolerance,
) -> Int {
  entries.count(entry => is_entry_in(entry, by_resistance, window, tolerance))
}

spec fn covering(entries: [Entry], position: Int) -> Int {
  entries.count(entry => entry.from <= position < entry.to)
}

spec fn counts_these(coverage: Coverage, entries: [Entry]) -> Bool {
  every position in 0..coverage.leaf_count {
    coverage.count_at(position) == covering(entries, position)
  }
}

proof fn no_window_is_fuller(
  coverage: Coverage,
  entries: [Entry],
  first: Int,
  last: Int,
  by_resistance: [Reading],
  window: Window,
  tolerance: Tolerance,
) {
  require are_entries_of(entries, by_resistance, tolerance), 0 <= first <= last < entries.size
  require by_resistance.size < coverage.leaf_count, counts_these(coverage, entries[first..last + 1])
  require first == 0 or entries[first - 1].capacity < entries[last].capacity - tolerance.capacity
  claim entries_in(entries[..last + 1], by_resistance, window, tolerance)
    <= max(entries_in(entries[..last], by_resistance, window, tolerance), coverage.nodes[1].peak)

  if is_entry_in(entries[last], by_resistance, window, tolerance) {
    if by_resistance.find_where(cell => cell.resistance >= window.resistance) is some(position) {
      inside = entries[first..last + 1]
      prove every entry in entries[..first] {
        not is_entry_in(entry, by_resistance, window, tolerance)
      }

      prove every entry in inside {
        if is_entry_in(entry, by_resistance, window, tolerance) {
          entry.from <= position < entry.to
        }
      }

      prove entries_in(inside, by_resistance, window, tolerance) <= covering(inside, position)
      below_the_peak(
        coverage.nodes,
        coverage.leaf_count,
        coverage.leaf_count,
        coverage.leaf_count + position,
      )
    }
  }
}

proof fn window_is_as_full(
  entries: [Entry],
  first: Int,
  last: Int,
  position: Int,
  by_resistance: [Reading],
  tolerance: Tolerance,
) {
  require are_entries_of(entries, by_resistance, tolerance), 0 <= first <= last < entries.size
  require 0 <= position < by_resistance.size
  require entries[first].capacity >= entries[last].capacity - tolerance.capacity
  claim covering(entries[first..last + 1], position) <= entries_in(
    entries,
    by_resistance,
    Window { capacity: entries[first].capacity, resistance: by_resistance[position].resistance },
    tolerance,
  )

  window = Window {
    capacity: entries[first].capacity,
    resistance: by_resistance[position].resistance,
  }

  inside = entries[first..last + 1]
  prove covering(inside, position) <= entries_in(inside, by_resistance, window, tolerance)
}
