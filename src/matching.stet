// Makes the packs of one design from a queue of cells.
import ./balance
import ./benches { Bench }
import ./designs { Design }
import ./plans { CellIndex, Pack }
import ./readings { Reading }
import ./stock

// After a set of cells can't be balanced, the next try waits for one more arrival for each this
// many cells in it. Otherwise a spread that can't be met would be tried again for every cell.
const cells_per_skipped_try = 32

type Matcher {
  design: Design,
  count: Size,  // how many packs to make
  bench: Bench,
  packs: List<Pack> = [],
  packed: Set<CellIndex> = Set(),
}

type Outcome = packed | too_few | unbalanced(List<Reading>)

fn Matcher.is_done(self) -> Bool { @packs.size >= @count }

fn Matcher.try_around(edit self, cell: Reading) -> Outcome {
  matches = @bench.matches_for(cell) else return :too_few
  pack = balance.arrange(matches, @design) else return :unbalanced(matches)
  members = Set.of(pack.groups.flatten())
  @bench.remove(members, near: cell)
  @packed.add_all(members)
  @packs.push(pack)
  :packed
}

// Makes up to `count` packs.
//
// A few unlike cells, such as the last of a batch, can spoil every try that they're part of. So the
// cells that couldn't be balanced are matched again within narrower spreads. The last is the group
// spread, since cells that are so close always balance.
pub fn make_packs(design: Design, count: Size, queue: [Reading]) -> List<Pack> {
  widest = design.capacity_spread.units
  narrowest = min(widest, design.group_spread.units)
  spreads = [widest, widest / 2, widest / 4].filter(spread => spread > narrowest) + [narrowest]
  var packs = List<Pack>(), waiting = copy queue
  for spread in spreads {
    narrowed = Design { ..design, capacity_spread: stock.Mah.units(spread) }
    (made, unbalanced) = match_once(narrowed, count - packs.size, waiting)
    packs.append(made)
    waiting = unbalanced
  }

  packs
}

// Lays the cells on a bench one at a time, and makes a pack as soon as one can be made there. So
// the cells at the front of the queue are used first. Returns the packs, and the rest of the cells
// that had enough similar ones.
fn match_once(design: Design, count: Size, queue: [Reading]) -> (List<Pack>, List<Reading>) {
  var matcher = Matcher { design, count, bench: Bench.new(design) }, tries_to_skip = 0
  for cell in queue {
    if matcher.is_done() { break }
    matcher.bench.add(cell)
    if tries_to_skip > 0 {
      tries_to_skip -= 1
    } else if matcher.try_around(cell) is :unbalanced(matches) {
      tries_to_skip = matches.size / cells_per_skipped_try
    }
  }

  tried = matcher.try_the_rest(queue)
  unbalanced = queue.filter(cell => tried.has(cell.index) and not matcher.packed.has(cell.index))
  (matcher.packs, unbalanced)
}

// Goes back over the cells that are still waiting, since some were skipped, and others have gained
// neighbors since their try. Returns those that were part of a try that couldn't be balanced.
fn Matcher.try_the_rest(edit self, queue: [Reading]) -> Set<CellIndex> {
  var tried = Set<CellIndex>()
  for cell in benches.scattered(queue) {
    while not @is_done() and not @packed.has(cell.index) and not tried.has(cell.index) {
      match @try_around(cell) {
        :packed => {}
        :too_few => break
        :unbalanced(matches) => tried.extend(matches.map(each => each.index))
      }
    }
  }

  tried
}
