// Runs with --dismantle.
import server/scenarios
import ./machine {
  check_refusal, saving, with_machine, reading, write_cells, write_designs, write_record,
}

test "a wrong name is reported before too many packs, which are named by their first row"
    with scenarios {
  with_machine(() => {
    write_cells("""
      C1,2500,20,B1,T1,A1,no
      C2,2500,20,B1,T1,A2,no
      C3,2500,20,B1,T1,A3,no
      C4,2500,20,B1,T1,A4,no
      C5,2500,20,B1,T1,A5,no
      C6,2500,20,B1,T1,A6,no
      """)
    write_designs("torch,1,2,1,2400,2700,25,20,2,10")
    write_record("""
      torch,1,1,C1
      Torch,9,2,C6
      torch,4,1,C3
      torch,1,2,C2
      torch,9,1,C5
      torch,4,2,C4
      """)
    check_refusal(
      "{saving} --dismantle torch-1",
      "packs.csv: line 3: pack torch-9 is more than the quantity of 1 allows",
    )
    check_refusal(
      "{saving} --dismantle torch-04",
      "can't dismantle torch-04: it isn't in the record",
    )
  })
}

test "too few numbers are the record's mistake, unless it's dismantling that leaves too few"
    with scenarios {
  with_machine(() => {
    write_cells("""
      C1,2500,20,B1,T1,A1,no
      C2,2500,20,B1,T1,A2,no
      C3,2500,20,B1,T1,A3,no
      C4,2500,20,B1,T1,A4,no
      C5,2500,20,B1,T1,A5,no
      C6,2500,20,B1,T1,A6,no
      """)
    write_designs("torch,2,2,1,2400,2700,25,20,2,10")
    write_record("""
      torch,1,1,C1
      torch,1,2,C2
      torch,9223372036854775807,1,C3
      torch,9223372036854775807,2,C4
      """)
    check_refusal(
      "{reading} --dismantle torch-1",
      "can't dismantle torch-1: that leaves too few numbers for new packs",
    )

    write_designs("torch,3,2,1,2400,2700,25,20,2,10")
    check_refusal(
      "{reading} --dismantle saw-1",
      "packs.csv: line 4: pack torch-9223372036854775807 leaves too few numbers for new packs",
    )
  })
}
