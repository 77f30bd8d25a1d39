import random
import ../plans
import ../samples
import ../stock

data Puzzle { gaps: List<Gap>, whole_totals: List<Int>, candidates: List<Reading>, design: Design }

// With so few values, cells and totals often lie right on a spread.
fn puzzle_of(seed: Int) -> Puzzle {
  var rng = random.new(seed)
  gaps = List.filled_by(rng.between(1, 3), at => {
    missing = rng.between(1, if at == 0 { 3 } else { 2 })
    Gap { total: (3 - missing) * rng.between(3, 7), missing }
  })

  Puzzle {
    gaps,
    whole_totals: List.filled_by(rng.below(3), _ => rng.between(15, 16)),
    candidates: List.filled_by(rng.below(8), index => Reading {
      index,
      capacity: rng.between(1, 9),
      resistance: rng.below(4),
    }),
    design: Design {
      ..samples.design(5, 3),
      capacity_spread: stock.Mah.units(rng.between(3, 8)),
      resistance_spread: stock.Milliohms.units(rng.between(1, 3)),
      group_spread: stock.Mah.units(rng.between(1, 3)),
    },
  }
}

fn Puzzle.is_solved_by(self, chosen: [Reading]) -> Bool {
  var totals = copy @whole_totals, done = 0
  for gap in @gaps {
    totals.push(gap.total + chosen[done..done + gap.missing].sum(cell => cell.capacity))
    done += gap.missing
  }

  plans.is_within(totals, @design.group_spread.units)
    and plans.is_within(chosen.map(cell => cell.capacity), @design.capacity_spread.units)
    and plans.is_within(chosen.map(cell => cell.resistance), @design.resistance_spread.units)
    and Set.of(chosen).size == done
}

// Tries every candidate in every place.
fn Puzzle.can_be_solved(self, chosen: List<Reading> = []) -> Bool {
  if chosen.size == @gaps.sum(gap => gap.missing) { return @is_solved_by(chosen) }
  @candidates.any(cell => not chosen.has(cell) and @can_be_solved(chosen + [cell]))
}

test "small gaps are filled if they can be, and called impossible only if they can't" {
  var solved = 0, undecided = 0
  for seed in 0..3000 {
    puzzle = puzzle_of(seed)
    outcome = search(puzzle.gaps, puzzle.whole_totals, puzzle.candidates, puzzle.design)
    if outcome is :found(chosen) {
      expect puzzle.is_solved_by(chosen)
      solved += 1
    } else {
      expect not puzzle.can_be_solved()
      if outcome is :undecided { undecided += 1 }
    }
  }

  // Seven cells can be ordered in more ways than a try has steps.
  expect 500 <= solved <= 2500 and undecided <= 8
}
