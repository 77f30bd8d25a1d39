// Runs that make new packs, with no record.
import server/scenarios { CommandResult, run_command, write_file }
import ./machine {
  check_printout, example_designs, planning, with_example, with_machine, write_cells, write_designs,
}

const example_plan: [u8] = embed "../../example/plan.txt"

const square = "2,2,2400,2700,25,50,3,10"

// With these rows after the torches', the older cells make drill-1.
fn check_one_drill(rows: Str, exit_code: Int, orders: Str) {
  with_machine(() => {
    write_cells("""
      O1,2650,20,B1,T1,A1,no
      O2,2650,20,B1,T1,A2,no
      O3,2650,20,B1,T1,A3,no
      O4,2650,20,B1,T1,A4,no
      N1,2500,20,B2,T2,A1,no
      N2,2500,20,B2,T2,A2,no
      N3,2500,20,B2,T2,A3,no
      N4,2500,20,B2,T2,A4,no
      N5,2500,20,B2,T2,A5,no
      N6,2500,20,B2,T2,A6,no
      """)
    write_designs("""
      torch,2,3,1,2400,2700,25,50,3,10
      {rows}
      """)
    check_printout(planning, exit_code, """
      ORDERS
      Design  Layout  Ordered  Issued  Short
      torch   3s1p          2       2      0
      {orders}

      BATCHES, OLDEST FIRST
      Batch  Cells  Packed  Left over
      B1         4       4          0
      B2         6       6          0

      ASSEMBLY MAPS
      Pack torch-1 (3s1p)
      Group totals:     2500 to 2500 mAh, spread 0 (10 allowed)
      Cell capacities:  2500 to 2500 mAh, spread 0 (50 allowed)
      Cell resistances: 20 to 20 mOhm, spread 0 (3 allowed)
      Group  Total mAh  Cells
          1       2500  N1
          2       2500  N2
          3       2500  N3

      Pack torch-2 (3s1p)
      Group totals:     2500 to 2500 mAh, spread 0 (10 allowed)
      Cell capacities:  2500 to 2500 mAh, spread 0 (50 allowed)
      Cell resistances: 20 to 20 mOhm, spread 0 (3 allowed)
      Group  Total mAh  Cells
          1       2500  N4
          2       2500  N5
          3       2500  N6

      Pack drill-1 (2s2p)
      Group totals:     5300 to 5300 mAh, spread 0 (10 allowed)
      Cell capacities:  2650 to 2650 mAh, spread 0 (50 allowed)
      Cell resistances: 20 to 20 mOhm, spread 0 (3 allowed)
      Group  Total mAh  Cells
          1       5300  O3     O1
          2       5300  O4     O2

      PICKING ORDER
      Tray  Slot  Cell  Pack     Group
      T1    A1    O1    drill-1      1
      T1    A2    O2    drill-1      2
      T1    A3    O3    drill-1      1
      T1    A4    O4    drill-1      2
      T2    A1    N1    torch-1      1
      T2    A2    N2    torch-1      2
      T2    A3    N3    torch-1      3
      T2    A4    N4    torch-2      1
      T2    A5    N5    torch-2      2
      T2    A6    N6    torch-2      3

      LEFT OVER
      None.
      """)
  })
}

test "prints the example's plan" with scenarios {
  with_example(() => {
    expect run_command(planning) == CommandResult { stdout: example_plan.utf8_lossy() }
  })
}

test "a short order exits with 1, and the packs that were made are still printed" with scenarios {
  with_example(() => {
    write_file("designs.csv", example_designs.replace("torch,2", "torch,5"))
    outcome = run_command(planning)
    expect outcome.exit_code == 1 and outcome.stderr == "cellmatch: orders are short: torch by 3\n"
    expect outcome.stdout.contains("Pack torch-2") and not outcome.stdout.contains("Pack torch-3")
  })
}

test "dates give the age, and columns may be in any case and order" with scenarios {
  with_machine(() => {
    write_file(
      "cells.csv",
      """
        Slot,Tray,ID,volts,Batch,Made,Capacity_mAh,Resistance_mOhm,Quarantined
        A1,T1,N1,3.6,A,2026-12-01,2500,18,No
        A2,T1,N2,3.6,A,2026-12-01,2500,18,No
        A3,T1,N3,3.6,A,2026-12-01,2500,18,No
        ,,,,,,,,
        A1,T10,O1,3.5,Z,2026-03-15,2500.125,18.5,NO
        A10,T2,O2,3.5,Z,2026-03-15,2510.125,18.25,no
        A2,T2,O3,3.5,Z,2026-03-15,2505.5,19,no
        """,
    )
    write_designs("lamp,1,1,3,2400,2700,25,10,0.75,0")
    check_printout(planning, 0, """
      ORDERS
      Design  Layout  Ordered  Issued  Short
      lamp    1s3p          1       1      0

      BATCHES, OLDEST FIRST
      Batch  Cells  Packed  Left over
      Z          3       3          0
      A          3       0          3

      ASSEMBLY MAPS
      Pack lamp-1 (1s3p)
      Group totals:     7515.75 to 7515.75 mAh, spread 0 (0 allowed)
      Cell capacities:  2500.125 to 2510.125 mAh, spread 10 (10 allowed)
      Cell resistances: 18.25 to 19 mOhm, spread 0.75 (0.75 allowed)
      Group  Total mAh  Cells
          1    7515.75  O1     O3  O2

      PICKING ORDER
      Tray  Slot  Cell  Pack    Group
      T2    A2    O3    lamp-1      1
      T2    A10   O2    lamp-1      1
      T10   A1    O1    lamp-1      1

      LEFT OVER
      Cells  Reason
          3  not needed

      Tray  Slot  Cell  Batch   mAh  mOhm  Reason
      T1    A1    N1    A      2500    18  not needed
      T1    A2    N2    A      2500    18  not needed
      T1    A3    N3    A      2500    18  not needed
      """)
  })
}

test "a leftover has a reason for each design" with scenarios {
  with_machine(() => {
    write_cells("""
      C1,2500,20,B1,T1,A1,no
      C2,2500,20,B1,T1,A2,no
      C3,2500,20,B1,T1,A3,no
      C4,2540,20,B1,T1,A4,no
      C5,2650,20,B1,T1,A5,no
      C6,2701,20,B1,T1,A6,no
      """)
    write_designs("""
      drill,1,2,2,2400,2700,25,50,3,10
      torch,0,2,1,2400,2600,25,20,2,10
      """)
    check_printout(planning, 1, """
      ORDERS
      Design  Layout  Ordered  Issued  Short
      drill   2s2p          1       0      1
      torch   2s1p          0       0      0

      BATCHES, OLDEST FIRST
      Batch  Cells  Packed  Left over
      B1         6       0          6

      ASSEMBLY MAPS
      None.

      PICKING ORDER
      None.

      LEFT OVER
      Cells  Reason
          4  no balanced groups found (drill); not needed (torch)
          1  too few similar cells left (drill); capacity too high (torch)
          1  capacity too high

      Tray  Slot  Cell  Batch   mAh  mOhm  Reason
      T1    A1    C1    B1     2500    20  no balanced groups found (drill); not needed (torch)
      T1    A2    C2    B1     2500    20  no balanced groups found (drill); not needed (torch)
      T1    A3    C3    B1     2500    20  no balanced groups found (drill); not needed (torch)
      T1    A4    C4    B1     2540    20  no balanced groups found (drill); not needed (torch)
      T1    A5    C5    B1     2650    20  too few similar cells left (drill); capacity too high (torch)
      T1    A6    C6    B1     2701    20  capacity too high
      """)
    expect run_command(planning).stderr.contains("drill by 1")
  })
}

test "the only pack goes to the earlier of two designs that it would serve" with scenarios {
  check_one_drill("drill,2,{square}\nsaw,1,{square}", 1, """
    drill   2s2p          2       1      1
    saw     2s2p          1       0      1
    """)
}

test "an order for two gets the pack that an order for one does" with scenarios {
  check_one_drill("drill,1,{square}", 0, "drill   2s2p          1       1      0")
  check_one_drill("drill,2,{square}", 1, "drill   2s2p          2       1      1")
}
