// A bench holds the cells that are waiting for a pack of one design, and finds those that match.
part proofs/grid

import random
import ./designs { Design }
import ./plans { CellIndex }
import ./readings { Reading }
import ./similar { Tolerance, Window }

// The cells lie on a grid of squares that are one tolerance wide, so all that are similar to a cell
// are in its own square or the eight around it.
pub type Bench {
  pub readonly tolerance: Tolerance,
  pub readonly pack_size: Int,
  pub readonly cells: ProofOnly<List<Reading>> = proof_only([]),
  squares: Map<(Int, Int), Square> = Map(),
  arrivals: Size = 0,
}
  claim every key: (Int, Int) {
    cells_at(@squares, key) == lying_in(@cells, [key], @tolerance)
  }
  claim every key, square in @squares {
    square.bound >= @pack_size or is_bound(square.bound, @cells, key, @tolerance)
  }

// Some window holds this cell, and at least `count` in all.
pub spec fn is_among(count: Int, cells: [Reading], cell: Reading, tolerance: Tolerance) -> Bool {
  any window: Window {
    similar.is_in(cell, window, tolerance) and similar.count_in(cells, window, tolerance) >= count
  }
}

pub spec fn Bench.has_enough_like(self, cell: Reading) -> Bool {
  is_among(@pack_size, @cells, cell, @tolerance)
}

// No set of similar cells that has one in this square is larger than `bound`. That saves a search
// for most arrivals, which matters when a pack has thousands of cells.
type Square { cells: List<Waiting>, bound: Int }

data Waiting { arrival: Size, cell: Reading }

// A repair needs fewer cells, since `kept_count` of the pack's own stay.
pub fn Bench.new(design: Design, kept_count: Size = 0) -> Bench {
  Bench { tolerance: Tolerance.of(design), pack_size: design.cell_count() - kept_count }
}

fn Bench.square_of(self, cell: Reading) -> (Int, Int) {
  (cell.capacity / (@tolerance.capacity + 1), cell.resistance / (@tolerance.resistance + 1))
}

fn squares_around(center: (Int, Int)) -> List<(Int, Int)> {
  claim result.all_distinct(key => key)
  claim every key: (Int, Int) { result.has(key) == is_beside(key, center) }

  List.filled_by(9, at => (center.0 + at / 3 - 1, center.1 + at % 3 - 1))
}

pub fn Bench.add(edit self, cell: Reading) {
  claim @cells == old @cells + [cell]
    and @tolerance == old @tolerance
    and @pack_size == old @pack_size

  home = @square_of(cell)
  @squares.get_or_insert(home, Square { cells: [], bound: @pack_size }).cells
    .push(Waiting { arrival: @arrivals, cell })
  @arrivals += 1
  spec before = @squares
  around = squares_around(home)
  for at, key in around {
    invariant every other: (Int, Int) {
      @squares.has(other) == before.has(other)
        and cells_at(@squares, other) == cells_at(before, other)
    }

    invariant every other, square in @squares {
      before.has(other) and square.bound == before[other].bound + Int(around[..at].has(other))
    }

    if edit @squares.get(key) is some(square) { square.bound += 1 }
  }

  @cells = proof_only(@cells + [cell])
}

// Removes cells that are all similar to `near`.
pub fn Bench.remove(edit self, indexes: Set<CellIndex>, near: Reading) {
  spec home = key_of(near, @tolerance)
  around = squares_around(@square_of(near))
  for at, key in around {
    invariant every other: (Int, Int) {
      cells_at(@squares, other)
        == if around[..at].has(other) {
          cells_at(old @squares, other).filter(cell => not indexes.has(cell.index))
        } else {
          cells_at(old @squares, other)
        }
    }

    invariant every other, square in @squares {
      (old @squares).has(other) and square.bound == (old @squares)[other].bound
    }

    if edit @squares.get(key) is some(square) {
      proof removal_keeps_order(square.cells, indexes)
      square.cells.retain(waiting => not indexes.has(waiting.cell.index))
    }

    prove not around[..at].has(key)
    prove cells_at(@squares, key)
      == cells_at(old @squares, key).filter(cell => not indexes.has(cell.index))
  }

  @cells = proof_only(without_near(@cells, indexes, home, @tolerance))
  prove every key: (Int, Int) {
    cells_at(@squares, key) == lying_in(@cells, [key], @tolerance)
  } by {
    removal_keeps_squares(old @cells, indexes, home, key, @tolerance)
  }

  prove every key, square in @squares {
    square.bound >= @pack_size or is_bound(square.bound, @cells, key, @tolerance)
  } by {
    removal_keeps_bound(square.bound, old @cells, indexes, home, key, @tolerance)
  }
}

// Returns the cells in a square and the eight around it, in the order that they arrived.
fn Bench.cells_around(self, home: (Int, Int)) -> List<Reading> {
  claim is_permutation(result, lying_around(@cells, home, @tolerance))

  var waiting = List<Waiting>()
  around = squares_around(home)
  for at, key in around {
    invariant is_permutation(
      waiting.map(each => each.cell),
      lying_in(@cells, around[..at], @tolerance),
    )

    if @squares.get(key) is some(square) { waiting.extend(square.cells) }
    proof one_more_square(@cells, around[..at], key, @tolerance)
  }

  prove lying_in(@cells, around, @tolerance) == lying_around(@cells, home, @tolerance)
  waiting.sort_by_int(each => each.arrival)
  waiting.map(each => each.cell)
}

// Returns the largest set of similar cells that includes `cell`, which has to be on the bench, in
// the order that they arrived. Returns none if that's too few for a pack.
pub fn Bench.matches_for(edit self, cell: Reading) -> List<Reading>? {
  claim @cells == old @cells and @tolerance == old @tolerance and @pack_size == old @pack_size
  claim if result is none { not @has_enough_like(cell) }
  claim if result is some(matches) and @cells.has(cell) { matches.has(cell) }
  claim if result is some(matches) {
    every other in matches { @cells.has(other) and @has_enough_like(other) }
  }

  home = @square_of(cell)
  proof windows_lie_around(@cells, cell, @tolerance)
  if @squares[home].bound < @pack_size { return none }

  // Any set of these could have `cell` added to it, so the largest has it.
  nearby = @cells_around(home)
  close = nearby.filter(other => @tolerance.allows(cell, other))
  prove close == nearby.filter(other => is_like(cell, other, @tolerance))
  proof windows_are_close(@cells, nearby, close, cell, @tolerance)
  if close.size >= @pack_size {
    matches = similar.largest_set(close, @tolerance)
    proof largest_has_the_cell(matches, close, cell, @tolerance)
    proof matches_are_among_enough(matches, close, @cells, @pack_size, @tolerance)
    if matches.size >= @pack_size { return matches }
  }

  @squares[home].bound = similar.largest_set(nearby, @tolerance).size
  none
}

// Returns the cells in an order that suits a search for sets to cover them all. In order of
// capacity, each set could be the last one over again with just one new cell.
pub fn scattered(cells: [Reading]) -> List<Reading> {
  claim is_permutation(result, cells)

  var rng = random.new(1), shuffled = copy cells
  rng.shuffle(edit shuffled)
  shuffled
}
