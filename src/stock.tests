import ./samples

const heading = "id,capacity_mah,resistance_mohm,batch,tray,slot,quarantined"

fn mistake_in(text: Str) -> Text {
  _ = read_cells(text) catch e { return e.message }
  "no mistake"
}

test "reads a sheet as a spreadsheet exports it" {
  text = "\u{feff}Slot, Tray,ID,volts,Batch,capacity_mAh,resistance_mOhm,Quarantined\r\n"
    + "A1,T1, c1 ,3.6,B7,2501.125,18.5,No\r\n,,,,,,,\r\nA2,T1,c2,0.2,B7,0,900,YES\r\n"

  first = Cell {
    id: "c1",
    capacity: 2501.125,
    resistance: 18.5,
    batch: "B7",
    age_rank: 0,
    tray: "T1",
    slot: "A1",
    is_quarantined: false,
  }

  second = Cell {
    ..first,
    id: "c2",
    capacity: 0,
    resistance: 900,
    slot: "A2",
    is_quarantined: true,
  }

  expect read_cells(text) == [first, second]
}

test "age goes by the batches' names" {
  text = "{heading}\na,1,1,B10,T,1,no\nb,1,1,B9,T,2,no\nc,1,1,b010,T,3,no\nd,1,1,C1,T,4,no"
  expect read_cells(text).map(cell => cell.age_rank) == [1, 0, 1, 2]
}

test "dates overrule the batches' names" {
  text = "{heading},made\na,1,1,A,T,1,no,2027-01-02\nb,1,1,B,T,2,no,2026-12-31"
  expect read_cells(text).map(cell => cell.age_rank) == [1, 0]
  expect mistake_in("{text}\nc,1,1,C,T,3,no,")
    == "line 4: made is blank, but other cells have a date"
}

test "one cell can't be listed twice, and two can't share a slot" {
  text = "{heading}\nc1,1,1,B,T1,A1,no"
  expect mistake_in("{text}\nC1,1,1,B,T1,A2,yes") == "line 3: cell C1 is already on line 2"
  expect mistake_in("{text}\nc2,1,1,B,t1,A01,no")
    == "line 3: tray t1, slot A01 is already on line 2"
  expect mistake_in("{text}\nc2,1,1,B,T2,A1,no") == "no mistake"
}

test "a slot is the same one whatever the case, or the spaces around it" {
  place = each("ä,1", "Ä\u{a0},1", "Ä,\u{a0}1", "A\u{308},1")
  expect mistake_in("{heading}\nc1,1,1,B,Ä,1,no\nc2,1,1,B,{place},no")
    .ends_with("is already on line 2")
}

test "a stray space doesn't make a batch newer" {
  text = "{heading}\na,1,1,\u{a0}B1,T,1,no\nb,1,1,B1,T,2,no\nc,1,1,B2,T,3,no"
  expect read_cells(text).map(cell => cell.age_rank) == [0, 0, 1]
}

test "an invisible character doesn't get a quarantined cell listed again as a good one" {
  text = "{heading}\nc1,1,1,B,T,1,yes\n\u{feff}c1,1,1,B,T,2,no"
  expect mistake_in(text).ends_with("is already on line 2")
}

test "a stray space doesn't hide the column of dates" {
  text = "{heading},made\u{a0}\na,1,1,A,T,1,no,2027-01-02\nb,1,1,B,T,2,no,2026-12-31"
  expect read_cells(text).map(cell => cell.age_rank) == [1, 0]
}

test "a name means the same in any spelling that looks the same" {
  first = "{heading}\nX10,1,1,X10,X10,X10,no"
  for name in samples.look_alikes("X10") {
    expect mistake_in("{first}\n{name},1,1,B,T,1,no").ends_with("is already on line 2")
    expect mistake_in("{first}\nc,1,1,B,{name},X10,no").ends_with("is already on line 2")
    expect mistake_in("{first}\nc,1,1,B,X10,{name},no").ends_with("is already on line 2")
    expect read_cells("{first}\nc,1,1,{name},T,1,no").map(cell => cell.age_rank) == [0, 0]
  }

  for nothing in samples.look_alikes("") {
    expect mistake_in("{heading}\n{nothing},1,1,B,T,1,no") == "line 2: id can't be blank"
  }
}

test "a heading means the same in any spelling that looks the same" {
  headings = "{heading},made"
  rows = "a,1,1,A,T,1,no,2027-01-02\nb,1,1,B,T,2,yes,2026-12-31"
  for column in headings.split(',') {
    for spelling in samples.look_alikes(column) {
      respelled = headings.split(',').map(each => if each == column { spelling } else { "{each}" })
      expect read_cells("{respelled.join(",")}\n{rows}") == read_cells("{headings}\n{rows}")
    }
  }
}

test "quarantine is never guessed" {
  expect mistake_in("{heading}\nc1,1,1,B,T,1,{each("", "y", "hold")}")
    == "line 2: quarantined must be yes or no"
  expect mistake_in("id,capacity_mah,resistance_mohm,batch,tray,slot,quarantine\n")
    == "the first line has no column called quarantined"
}

test "a bad value is refused with its line and column" {
  expect mistake_in("") == "the first line has no column called id"
  for (row, problem) in [
    ("c1,-1,1,B,T,1,no", "capacity_mah must be from 0 to 100,000,000"),
    ("c1,1,100000000.001,B,T,1,no", "resistance_mohm must be from 0 to 100,000,000"),
    ("c1,1.0001,1,B,T,1,no", "capacity_mah must be a number with at most 3 decimal places"),
    (
      "c1,1,,B,T,1,no",
      "resistance_mohm is empty, but must be a number with at most 3 decimal places",
    ),
    (" ,1,1,B,T,1,no", "id can't be blank"),
    ("c1,1,1,B,\"T\nU\",1,no", "tray can't hold control characters"),
    (",,", "a row has a different number of cells than the header"),
    ("c1,1,1,B,T,1", "a row has a different number of cells than the header"),
  ] {
    expect mistake_in("{heading}\n{row}") == "line 2: {problem}"
  }
}
