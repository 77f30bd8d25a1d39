// Fills a damaged pack's gaps a cell at a time, and goes back on a choice that leads nowhere.
// Unlike swapping, this isn't led astray by spares that don't fit, and it can tell that no repair
// exists.
import ../designs { Design }
import ../readings { Reading }
import ../similar { Tolerance }
import ./damage { Gap }

// A poor first choice can take too long to undo. So a try ends after this many steps for each cell
// that's missing, and one for each candidate, and the next aims for another group total.
const steps_per_missing_cell = 200
const aim_count = 32

// The cells that are found are listed gap by gap.
pub type Outcome = found(List<Reading>) | impossible | undecided

data Bounds { low: Int = Int.min_value(), high: Int = Int.max_value() }

fn Bounds.within(self, low: Int, high: Int) -> Bounds {
  Bounds { low: max(@low, low), high: min(@high, high) }
}

fn Bounds.near(self, value: Int, spread: Int) -> Bounds { @within(value - spread, value + spread) }

// What the choices so far allow of the cells and the groups that are still to come.
data Limits { capacity: Bounds, resistance: Bounds, total: Bounds }

// Here and below, the spares are in order of capacity.
fn first_limits(gaps: [Gap], whole_totals: [Int], spares: [Reading], design: Design) -> Limits {
  spread = design.group_spread.units
  var total = Bounds {}
  for whole in whole_totals { total = total.near(whole, spread) }
  for gap in gaps {
    least = gap.total + spares.first_items(gap.missing).sum(cell => cell.capacity)
    most = gap.total + spares.last_items(gap.missing).sum(cell => cell.capacity)
    total = total.within(least - spread, most + spread)
  }

  capacity = Bounds { low: spares[0].capacity, high: spares[spares.size - 1].capacity }
  Limits { capacity, resistance: Bounds {}, total }
}

fn Limits.after(self, cell: Reading, gap: Gap, design: Design) -> Limits {
  tolerance = Tolerance.of(design)
  Limits {
    capacity: @capacity.near(cell.capacity, tolerance.capacity),
    resistance: @resistance.near(cell.resistance, tolerance.resistance),
    total: if gap.missing > 1 {
      @total
    } else {
      @total.near(gap.total + cell.capacity, design.group_spread.units)
    },
  }
}

// Returns where the spares start and end whose capacities could go next in the gap.
fn Limits.span_for(self, gap: Gap, spares: [Reading]) -> (Size, Size) {
  others = gap.missing - 1
  allowed = @capacity.within(
    @total.low - gap.total - others * @capacity.high,
    @total.high - gap.total - others * @capacity.low,
  )
  start = spares.partition_point(cell => cell.capacity < allowed.low)
  (start, start + spares[start..].partition_point(cell => cell.capacity <= allowed.high))
}

// The choice of a gap's next cell. The spares from `start` to `end` are tried outward from the
// ideal capacity, and those from `below` to `above` have been.
data Choice {
  gap: Gap,
  limits: Limits,
  ideal: Int,
  start: Size,
  below: Size,
  above: Size,
  end: Size,
}

fn Choice.new(gap: Gap, limits: Limits, aim: Int, spares: [Reading]) -> Choice {
  (start, end) = limits.span_for(gap, spares)
  ideal = (max(limits.total.low, min(aim, limits.total.high)) - gap.total) / gap.missing
  middle = start + spares[start..end].partition_point(cell => cell.capacity < ideal)
  Choice { gap, limits, ideal, start, below: middle, above: middle, end }
}

fn Choice.next(edit self, spares: [Reading]) -> Size? {
  if @above < @end
      and (@below == @start
        or spares[@above].capacity - @ideal <= @ideal - spares[@below - 1].capacity) {
    @above += 1
    return @above - 1
  }

  if @below == @start { return none }
  @below -= 1
  @below
}

fn try_for(aim: Int, gaps: [Gap], limits: Limits, spares: [Reading], design: Design) -> Outcome {
  // Each missing cell has a turn, and each choice but the last has made its pick.
  turns = gaps.flat_map(gap => List.filled(gap.missing, gap))
  var choices: List<Choice> = [Choice.new(turns[0], limits, aim, spares)]
  var picks = List<Size>(), is_picked = List.filled(spares.size, false)
  for _ in 0..steps_per_missing_cell * turns.size + spares.size {
    at = choices[picks.size].next(spares) else {
      undone = picks.pop() else return :impossible
      is_picked[undone] = false
      _ = choices.pop()
      continue
    }

    cell = spares[at]
    Choice { gap, limits: before, .. } = choices[picks.size]
    if is_picked[at] or not (before.resistance.low <= cell.resistance <= before.resistance.high) {
      continue
    }

    picks.push(at)
    is_picked[at] = true
    if picks.size == turns.size { return :found(picks.map(pick => spares[pick])) }

    rest = Gap { total: gap.total + cell.capacity, missing: gap.missing - 1 }
    next_gap = if rest.missing > 0 { rest } else { turns[picks.size] }
    choices.push(Choice.new(next_gap, before.after(cell, gap, design), aim, spares))
  }

  :undecided
}

// Returns the middle of the allowed totals, and then some that the gap would have with like cells.
fn aims_for(gap: Gap, limits: Limits, spares: [Reading]) -> List<Int> {
  var aims: List<Int> = [(limits.total.low + limits.total.high) / 2]
  (start, end) = limits.span_for(gap, spares)
  for run in spares[start..end].chunks((end - start) / aim_count + 1) {
    total = gap.total + gap.missing * run[0].capacity
    _ = aims.push_unique(max(limits.total.low, min(total, limits.total.high)))
  }

  aims
}

// Chooses candidates that are similar to each other, and that bring the gaps' totals within the
// group spread of each other and of the whole groups'.
pub fn search(gaps: [Gap], whole_totals: [Int], candidates: [Reading], design: Design) -> Outcome {
  require not gaps.is_empty()

  if candidates.size < gaps.sum(gap => gap.missing) { return :impossible }
  var spares = copy candidates
  spares.sort_by_int(cell => cell.capacity)
  limits = first_limits(gaps, whole_totals, spares, design)

  // The gaps with the fewest spares to choose from go first, so that a dead end shows early.
  sequence = List.filled_by(gaps.size, at => at).sorted_by(at => {
    (start, end) = limits.span_for(gaps[at], spares)
    end - start
  })

  hardest_first = sequence.map(at => gaps[at])
  for aim in aims_for(hardest_first[0], limits, spares) {
    match try_for(aim, hardest_first, limits, spares, design) {
      :found(chosen) => return :found(gap_by_gap(chosen, sequence, gaps))
      :impossible => return :impossible
      :undecided => {}
    }
  }

  :undecided
}

// Puts cells that were chosen for the gaps in this sequence back in the gaps' own order.
fn gap_by_gap(chosen: [Reading], sequence: [Int], gaps: [Gap]) -> List<Reading> {
  var fills = List.filled(gaps.size, List<Reading>()), done = 0
  for at in sequence {
    fills[at].extend(chosen[done..done + gaps[at].missing])
    done += gaps[at].missing
  }

  fills.flatten()
}
