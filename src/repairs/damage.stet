// What's left of a pack without its failed cells.
import ../designs { Design }
import ../plans { Pack }
import ../readings { Reading }
import ../similar { Tolerance }
import ../stock { Cell }

// A group that's `missing` some cells, with the total of those that it still has.
pub data Gap { total: Int, missing: Size }

// The `whole_totals` are those of the groups that have lost no cell.
pub data Remains { kept: List<Reading> = [], gaps: List<Gap> = [], whole_totals: List<Int> = [] }

// Returns none if what's left already breaks a rule, so that no replacement could help.
pub fn remains_of(pack: Pack, design: Design, cells: [Cell]) -> Remains? {
  var remains = Remains {}
  for group in pack.groups {
    good = group.filter(index => not cells[index].is_quarantined)
    if not good.all(index => design.accepts(cells[index])) { return none }
    remains.kept.append(good.map(index => readings.reading_of(index, cells)))
    total = plans.group_total(good, cells).units
    if good.size == group.size {
      remains.whole_totals.push(total)
    } else {
      remains.gaps.push(Gap { total, missing: group.size - good.size })
    }
  }

  tolerance = Tolerance.of(design)
  is_sound = plans.is_within(remains.kept.map(cell => cell.capacity), tolerance.capacity)
    and plans.is_within(remains.kept.map(cell => cell.resistance), tolerance.resistance)
    and plans.is_within(remains.whole_totals, design.group_spread.units)
  if is_sound { remains } else { none }
}
