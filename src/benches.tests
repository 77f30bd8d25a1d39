import ./samples

type Small = Int where 0 <= it <= 9
type Step = add(Small, Small) | remove_oldest

// The size of the fullest window that holds `cell`, for the tolerance of the test below.
fn most_with(cell: Reading, cells: [Reading]) -> Int {
  var most = 0
  for x in cell.capacity - 3..=cell.capacity {
    for y in cell.resistance - 2..=cell.resistance {
      most = max(most, cells.count(c => x <= c.capacity <= x + 3 and y <= c.resistance <= y + 2))
    }
  }

  most
}

test "finds a match whenever a search of every window does" (steps: List<Step>) {
  design = Design { ..samples.design(2, 2), capacity_spread: 0.003, resistance_spread: 0.002 }
  var bench = Bench.new(design), model = List<Reading>()
  for index, step in steps {
    match step {
      :add(capacity, resistance) => {
        model.push(Reading { index, capacity, resistance })
        bench.add(Reading { index, capacity, resistance })
      }
      :remove_oldest => if not model.is_empty() {
        oldest = model.remove(0)
        bench.remove(Set.of([oldest.index]), near: oldest)
      }
    }

    for cell in model {
      most = most_with(cell, model)
      matches = bench.matches_for(cell)
      expect (matches is none) == (most < 4)
      if matches is some(found) {
        expect found.size == most and found.has(cell) and found.is_sorted_by(each => each.index)
      }
    }
  }
}
