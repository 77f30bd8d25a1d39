import ./samples

// The rows have spaces between them.
fn packs_in(
  rows: Str,
  design: Design = samples.design(2, 1, quantity: 2),
  names: [Text] = [],
) -> List<Recorded> {
  text = "design,pack,group,cell\n{rows.replace(" ", "\n")}"
  starting_orders(text, samples.six_cells(), [design], names)[0].recorded
}

fn mistake_in(rows: Str) -> Text {
  _ = packs_in(rows) catch Mistake(mistake) { return mistake.message }
  "no mistake"
}

test "a record starts as the headings alone" { expect packs_in("") == [] }

test "rows may be in any order, and a group's cells keep theirs" {
  expect packs_in("pack,3,2,c1 PACK,03,1,C3 pack,3,2,c0 pack,3,1,c2", samples.design(2, 2))
    == [Recorded { number: 3, state: :intact(Pack { groups: [[3, 2], [1, 0]] }) }]
}

test "a pack with no listed cell has shipped, and one that breaks a rule is on hold" {
  bad: CellIndex = each(4, 5)
  expect packs_in("pack,10,1,X1 pack,10,2,x2 pack,9,1,c0 pack,9,2,c{bad}") == [
    Recorded { number: 9, state: :held(Pack { groups: [[0], [bad]] }) },
    Recorded { number: 10, state: :shipped([["X1"], ["x2"]]) },
  ]
}

test mistake_in {
  "pack,0,1,c0"            => "line 2: pack must be 1 or more"
  "pack,1,0,c0"            => "line 2: group must be 1 or more"
  "pack,1,1,x pack,2,1,X"  => "line 3: cell X is already on line 2"
  "saw,1,1,c0"             => "line 2: design saw isn't in the list of designs"
  "pack,1,1,x pack,1,3,y"  => "line 3: pack pack-1 can't have a group 3"
  "pack,1,1,x pack,1,1,y"  => "line 3: pack pack-1 has too many cells in group 1"
  "pack,1,2,x"             => "line 2: pack pack-1 has too few cells in group 1"
  "pack,1,1,c0 pack,1,2,x" => "line 3: pack pack-1 has some cells in the cell list, but not x"
}

test "a row with no group or cell is a dismantled pack, which doesn't count toward the quantity" {
  expect packs_in("pack,7,, PACK,2,,", samples.design(2, 1, quantity: 0))
    == [Recorded { number: 2, state: :dismantled }, Recorded { number: 7, state: :dismantled }]
  expect mistake_in("pack,1,, pack,2,1,u pack,2,2,v pack,3,1,w pack,3,2,x pack,4,1,y pack,4,2,z")
    == "line 7: pack pack-4 is more than the quantity of 2 allows"
}

test "a pack isn't taken for a dismantled one because part of it was rubbed out" {
  expect mistake_in("pack,1,1,") == "line 2: cell can't be blank"
  expect mistake_in("pack,1,,c0") == "line 2: group is empty, but must be a whole number"
  rows = each("pack,1,1,c0 pack,1,,", "pack,1,1,c0 pack,1,, pack,1,2,c1", "pack,1,, pack,1,,")
  expect mistake_in(rows) == "line 3: pack pack-1 can't be dismantled and have another row"
}

test "shipped packs count toward the quantity" {
  expect mistake_in("pack,1,1,u pack,1,2,v pack,5,1,w pack,5,2,x pack,2,1,y pack,2,2,z")
    == "line 4: pack pack-5 is more than the quantity of 2 allows"
}

test "the largest number is refused only if a new pack might follow it" {
  rows = "pack,{Int.max_value()},1,x pack,{Int.max_value()},2,y"
  expect mistake_in(rows).ends_with("leaves too few numbers for new packs")
  expect packs_in(rows, samples.design(2, 1, quantity: 1)).size == 1
  expect mistake_in("pack,{Int.max_value()},,").ends_with("leaves too few numbers for new packs")
  endless = Design { ..samples.design(2, 1), quantity: Int.max_value() }
  expect packs_in("pack,9,1,x pack,9,2,y", endless).size == 1
}

test "a pack isn't dismantled if no number would be left for one in its stead" {
  saw = Design { ..samples.design(1, 1, quantity: 2), name: "saw" }
  rows = "saw,1,1,c0 saw,{Int.max_value() - 1},1,c2"
  last = "saw-{Int.max_value() - 1}"
  expect packs_in(rows, saw, [last])[1].state is :dismantled
  expect packs_in(rows, saw, ["Saw-1", last]) fails dismantling.Refusal {
    message: "can't dismantle Saw-1, {last}: that leaves too few numbers for new packs",
  }
}

test "too few numbers are reported before the design's damaged packs, which count by their first row" {
  last = "pack,{Int.max_value()},1,x"
  expect mistake_in(last).ends_with("leaves too few numbers for new packs")
  expect mistake_in("pack,1,, pack,1,1,y {last}").ends_with("leaves too few numbers for new packs")
  expect mistake_in("pack,1,1,y pack,1,, {last}")
    == "line 3: pack pack-1 can't be dismantled and have another row"
}

test "a listed cell isn't taken for a shipped one because of its spelling" {
  for id in samples.look_alikes("C0") {
    text = "design,pack,group,cell\npack,1,1,{id}"
    orders = starting_orders(text, samples.six_cells(), [samples.design(1, 1)], [])
    expect orders[0].recorded[0].state == :intact(Pack { groups: [[0]] })
  }
}

type Digits = Int where 0 <= it <= 11
type Width = Int where 1 <= it <= 30

test "two ids are a repeat in either file just when they're the same number or the same name" (
  numbers: [(Digits, Width); 2],
) {
  prefix = each("", "X", "-", "0.")
  ids = numbers.map(((number, width)) => "{prefix}{number.zero_pad(width)}")
  is_repeat = if prefix.is_empty() { numbers[0].0 == numbers[1].0 } else { ids[0] == ids[1] }
  expected = if is_repeat { "line 3: cell {ids[1]} is already on line 2" } else { "no mistake" }
  expect mistake_in("pack,1,1,{ids[0]} pack,1,2,{ids[1]}") == expected

  list = "id,capacity_mah,resistance_mohm,batch,tray,slot,quarantined\n"
    + "{ids[0]},1,1,B,T,1,no\n{ids[1]},1,1,B,T,2,no"
  var found = "no mistake"
  _ = stock.read_cells(list) catch e { found = e.message }
  expect found == expected
}
