// Runs that make new packs, with no record.
import server/scenarios { run_command, write_file }
import ./machine { check_printout, planning, with_machine, write_cells, write_designs }

test "dates give the age, and columns may be in any case and order" with scenarios {
  with_machine(() => {
    write_file(
      "cells.csv",
      """
        Slot,Tray,ID,volts,Batch,Made,Capacity_mAh,Resistance_mOhm,Quarantined
        A1,T1,N1,3.6,A,2026-12-01,2500,18,No
        A2,T1,N2,3.6,A,2026-12-01,2500,18,No
        A3,T1,N3,3.6,A,2026-12-01,2500,18,No
        ,,,,,,,,
        A1,T10,O1,3.5,Z,2026-03-15,2500.125,18.5,NO
        A10,T2,O2,3.5,Z,2026-03-15,2510.125,18.25,no
        A2,T2,O3,3.5,Z,2026-03-15,2505.5,19,no
        """,
    )
    write_designs("lamp,1,1,3,2400,2700,25,10,0.75,0")
    check_printout(planning, 0, """
      ORDERS
      Design  Layout  Ordered  Issued  Short
      lamp    1s3p          1       1      0

      BATCHES, OLDEST FIRST
      Batch  Cells  Packed  Left over
      Z          3       3          0
      A          3       0          3

      ASSEMBLY MAPS
      Pack lamp-1 (1s3p)
      Group totals:     7515.75 to 7515.75 mAh, spread 0 (0 allowed)
      Cell capacities:  2500.125 to 2510.125 mAh, spread 10 (10 allowed)
      Cell resistances: 18.25 to 19 mOhm, spread 0.75 (0.75 allowed)
      Group  Total mAh  Cells
          1    7515.75  O1     O3  O2

      PICKING ORDER
      Tray  Slot  Cell  Pack    Group
      T2    A2    O3    lamp-1      1
      T2    A10   O2    lamp-1      1
      T10   A1    O1    lamp-1      1

      LEFT OVER
      Cells  Reason
          3  not needed

      Tray  Slot  Cell  Batch   mAh  mOhm  Reason
      T1    A1    N1    A      2500    18  not needed
      T1    A2    N2    A      2500    18  not needed
      T1    A3    N3    A      2500    18  not needed
      """)
  })
}

test "a leftover has a reason for each design" with scenarios {
  with_machine(() => {
    write_cells("""
      C1,2500,20,B1,T1,A1,no
      C2,2500,20,B1,T1,A2,no
      C3,2500,20,B1,T1,A3,no
      C4,2540,20,B1,T1,A4,no
      C5,2650,20,B1,T1,A5,no
      C6,2701,20,B1,T1,A6,no
      """)
    write_designs("""
      drill,1,2,2,2400,2700,25,50,3,10
      torch,0,2,1,2400,2600,25,20,2,10
      """)
    check_printout(planning, 1, """
      ORDERS
      Design  Layout  Ordered  Issued  Short
      drill   2s2p          1       0      1
      torch   2s1p          0       0      0

      BATCHES, OLDEST FIRST
      Batch  Cells  Packed  Left over
      B1         6       0          6

      ASSEMBLY MAPS
      None.

      PICKING ORDER
      None.

      LEFT OVER
      Cells  Reason
          4  no balanced groups found (drill); not needed (torch)
          1  too few similar cells left (drill); capacity too high (torch)
          1  capacity too high

      Tray  Slot  Cell  Batch   mAh  mOhm  Reason
      T1    A1    C1    B1     2500    20  no balanced groups found (drill); not needed (torch)
      T1    A2    C2    B1     2500    20  no balanced groups found (drill); not needed (torch)
      T1    A3    C3    B1     2500    20  no balanced groups found (drill); not needed (torch)
      T1    A4    C4    B1     2540    20  no balanced groups found (drill); not needed (torch)
      T1    A5    C5    B1     2650    20  too few similar cells left (drill); capacity too high (torch)
      T1    A6    C6    B1     2701    20  capacity too high
      """)
    expect run_command(planning).stderr.contains("drill by 1")
  })
}
