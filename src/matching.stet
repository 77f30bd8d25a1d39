// Makes the packs of one design from a queue of cells.
import ./balance
import ./benches { Bench }
import ./designs { Design }
import ./plans { CellIndex, Pack }
import ./readings { Reading }

// After a set of cells can't be balanced, the next try waits for one more arrival for each this
// many cells in it. Otherwise a spread that can't be met would be tried again for every cell.
const cells_per_skipped_try = 32

type Matcher {
  design: Design,
  bench: Bench,
  packs: List<Pack> = [],
  packed: Set<CellIndex> = Set(),
}

type Outcome = packed | too_few | unbalanced(List<Reading>)

fn Matcher.is_done(self) -> Bool { @packs.size >= @design.quantity }

fn Matcher.try_around(edit self, cell: Reading) -> Outcome {
  matches = @bench.matches_for(cell) else return :too_few
  pack = balance.arrange(matches, @design) else return :unbalanced(matches)
  members = Set.of(pack.groups.flatten())
  @bench.remove(members, near: cell)
  @packed.add_all(members)
  @packs.push(pack)
  :packed
}

// Lays the cells on a bench one at a time, and makes a pack as soon as one can be made there. So
// the cells at the front of the queue are used first.
pub fn make_packs(design: Design, queue: [Reading]) -> List<Pack> {
  var matcher = Matcher { design, bench: Bench.new(design) }, tries_to_skip = 0
  for cell in queue {
    if matcher.is_done() { break }
    matcher.bench.add(cell)
    if tries_to_skip > 0 {
      tries_to_skip -= 1
    } else if matcher.try_around(cell) is :unbalanced(matches) {
      tries_to_skip = matches.size / cells_per_skipped_try
    }
  }

  matcher.try_the_rest(queue)
  matcher.packs
}

// Goes back over the cells that are still waiting, since some were skipped, and others have gained
// neighbors since their try.
fn Matcher.try_the_rest(edit self, queue: [Reading]) {
  var tried = Set<CellIndex>()
  for cell in benches.scattered(queue) {
    while not @is_done() and not @packed.has(cell.index) and not tried.has(cell.index) {
      match @try_around(cell) {
        :packed => {}
        :too_few => break
        :unbalanced(matches) => tried.extend(matches.map(each => each.index))
      }
    }
  }
}
