import ./samples

const heading = "design,quantity,series,parallel,min_cell_mah,max_cell_mah,max_cell_mohm,"
  + "cell_spread_mah,cell_spread_mohm,group_spread_mah"

fn mistake_in(rows: Str) -> Text {
  _ = read_designs("{heading}\n{rows}") catch e { return e.message }
  "no mistake"
}

test "reads a design" {
  expect read_designs("{heading}\npack,7,13,4,2000,3000,30,50,4,10\n") == [samples.design(13, 4, 7)]
}

test "a design that makes no sense is refused" {
  expect mistake_in("a,-1,1,1,1,2,1,0,0,0") == "line 2: quantity can't be negative"
  expect mistake_in("a,1,0,1,1,2,1,0,0,0") == "line 2: series must be from 1 to 1,000,000"
  expect mistake_in("a,1,1,1000001,1,2,1,0,0,0") == "line 2: parallel must be from 1 to 1,000,000"
  expect mistake_in("a,1,1,1,0,2,1,0,0,0") == "line 2: min_cell_mah must be above 0"
  expect mistake_in("a,1,1,1,3,2,1,0,0,0") == "line 2: min_cell_mah is above max_cell_mah"
  expect mistake_in("a,0,1,1,2,2,1,0,0,0\nA,1,1,1,1,2,1,0,0,0")
    == "line 3: design A is already on line 2"
}

test "two designs can't have names that look the same" {
  for name in samples.look_alikes("drill") {
    expect mistake_in("drill,1,1,1,1,2,1,0,0,0\n{name},1,1,1,1,2,1,0,0,0")
      .ends_with("is already on line 2")
  }
}

test "a cell that's right on a limit is accepted" {
  design = samples.design(1, 1)
  expect design.accepts(samples.cell(each(2000, 3000), 30))
  expect design.objection_to(Cell { ..samples.cell(2500), capacity: 1999.999 }) == :low_capacity
  expect design.objection_to(Cell { ..samples.cell(2500), capacity: 3000.001 }) == :high_capacity
  expect design.objection_to(Cell { ..samples.cell(2500), resistance: 30.001 }) == :high_resistance
  expect design.objection_to(Cell { ..samples.cell(2500), is_quarantined: true }) == :quarantined
}
