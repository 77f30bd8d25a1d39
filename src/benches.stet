// A bench holds the cells that are waiting for a pack of one design, and finds those that match.
import random
import ./designs { Design }
import ./plans { CellIndex }
import ./readings { Reading }
import ./similar { Tolerance }

// The cells lie on a grid of squares that are one tolerance wide, so all that are similar to a cell
// are in its own square or the eight around it.
pub type Bench {
  tolerance: Tolerance,
  pack_size: Int,
  squares: Map<(Int, Int), Square> = Map(),
  arrivals: Size = 0,
}

// No set of similar cells that has one in this square is larger than `bound`. That saves a search
// for most arrivals, which matters when a pack has thousands of cells.
type Square { cells: List<Waiting>, bound: Int }

data Waiting { arrival: Size, cell: Reading }

pub fn Bench.new(design: Design) -> Bench {
  Bench { tolerance: Tolerance.of(design), pack_size: design.cell_count() }
}

fn Bench.square_of(self, cell: Reading) -> (Int, Int) {
  (cell.capacity / (@tolerance.capacity + 1), cell.resistance / (@tolerance.resistance + 1))
}

fn squares_around(center: (Int, Int)) -> List<(Int, Int)> {
  List.filled_by(9, at => (center.0 + at / 3 - 1, center.1 + at % 3 - 1))
}

pub fn Bench.add(edit self, cell: Reading) {
  home = @square_of(cell)
  @squares.get_or_insert(home, Square { cells: [], bound: @pack_size }).cells
    .push(Waiting { arrival: @arrivals, cell })
  @arrivals += 1
  for key in squares_around(home) {
    if edit @squares.get(key) is some(square) { square.bound += 1 }
  }
}

// Removes cells that are all similar to `near`.
pub fn Bench.remove(edit self, indexes: Set<CellIndex>, near: Reading) {
  for key in squares_around(@square_of(near)) {
    if edit @squares.get(key) is some(square) {
      square.cells.retain(waiting => not indexes.has(waiting.cell.index))
    }
  }
}

// Returns the largest set of similar cells that includes `cell`, which has to be on the bench, in
// the order that they arrived. Returns none if that's too few for a pack.
pub fn Bench.matches_for(edit self, cell: Reading) -> List<Reading>? {
  home = @square_of(cell)
  if @squares[home].bound < @pack_size { return none }

  var waiting = List<Waiting>()
  for key in squares_around(home) {
    if @squares.get(key) is some(square) { waiting.extend(square.cells) }
  }

  waiting.sort_by_int(each => each.arrival)
  nearby = waiting.map(each => each.cell)

  // Any set of these could have `cell` added to it, so the largest has it.
  close = nearby.filter(other => @tolerance.allows(cell, other))
  if close.size >= @pack_size {
    matches = similar.largest_set(close, @tolerance)
    if matches.size >= @pack_size { return matches }
  }

  @squares[home].bound = similar.largest_set(nearby, @tolerance).size
  none
}

// Returns the cells in an order that suits a search for sets to cover them all. In order of
// capacity, each set could be the last one over again with just one new cell.
pub fn scattered(cells: [Reading]) -> List<Reading> {
  var rng = random.new(1), shuffled = copy cells
  rng.shuffle(edit shuffled)
  shuffled
}
