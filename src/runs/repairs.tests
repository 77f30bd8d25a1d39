// Runs that replace the failed cells of recorded packs.
import server/scenarios
import ./machine { check_printout, with_machine, reading, write_cells, write_designs, write_record }

test "a pack that has lost every cell gets the only pack that the spares make" with scenarios {
  with_machine(() => {
    write_cells("""
      F1,2500,20,B1,T1,A1,yes
      F2,2500,20,B1,T1,A2,yes
      F3,2500,20,B1,T1,A3,yes
      F4,2500,20,B1,T1,A4,yes
      F5,2500,20,B1,T1,A5,yes
      F6,2500,20,B1,T1,A6,yes
      F7,2500,20,B1,T1,A7,yes
      F8,2500,20,B1,T1,A8,yes
      S1,2521,20,B2,T2,A1,no
      S2,2516,24,B2,T2,A2,no
      S3,2522,21,B2,T2,A3,no
      S4,2563,20,B3,T2,A4,no
      S5,2538,20,B3,T2,A5,no
      S6,2543,20,B3,T2,A6,no
      S7,2525,23,B4,T2,A7,no
      S8,2518,21,B4,T2,A8,no
      S9,2527,20,B4,T2,A9,no
      S10,2518,20,B4,T2,A10,no
      S11,2530,21,B4,T2,A11,no
      S12,2524,23,B4,T2,A12,no
      """)
    write_designs("drill,2,4,2,2400,2700,25,50,3,5")
    write_record("""
      drill,1,1,F1
      drill,1,1,F2
      drill,1,2,F3
      drill,1,2,F4
      drill,1,3,F5
      drill,1,3,F6
      drill,1,4,F7
      drill,1,4,F8
      """)
    check_printout(reading, 1, """
      ORDERS
      Design  Layout  Ordered  Issued  Short
      drill   4s2p          2       1      1

      BATCHES, OLDEST FIRST
      Batch  Cells  Packed  Left over
      B1         8       0          8
      B2         3       2          1
      B3         3       0          3
      B4         6       6          0

      REPAIRS
      drill-1 group 1: F1 out, S8 in
      drill-1 group 1: F2 out, S11 in
      drill-1 group 2: F3 out, S10 in
      drill-1 group 2: F4 out, S9 in
      drill-1 group 3: F5 out, S3 in
      drill-1 group 3: F6 out, S12 in
      drill-1 group 4: F7 out, S1 in
      drill-1 group 4: F8 out, S7 in

      ASSEMBLY MAPS
      Pack drill-1 (4s2p)
      Group totals:     5045 to 5048 mAh, spread 3 (5 allowed)
      Cell capacities:  2518 to 2530 mAh, spread 12 (50 allowed)
      Cell resistances: 20 to 23 mOhm, spread 3 (3 allowed)
      Group  Total mAh  Cells
          1       5048  S8     S11
          2       5045  S10    S9
          3       5046  S3     S12
          4       5046  S1     S7

      PICKING ORDER
      Tray  Slot  Cell  Pack     Group
      T2    A1    S1    drill-1      4
      T2    A3    S3    drill-1      3
      T2    A7    S7    drill-1      4
      T2    A8    S8    drill-1      1
      T2    A9    S9    drill-1      2
      T2    A10   S10   drill-1      2
      T2    A11   S11   drill-1      1
      T2    A12   S12   drill-1      3

      LEFT OVER
      Cells  Reason
          8  quarantined
          4  too few similar cells left

      Tray  Slot  Cell  Batch   mAh  mOhm  Reason
      T1    A1    F1    B1     2500    20  quarantined
      T1    A2    F2    B1     2500    20  quarantined
      T1    A3    F3    B1     2500    20  quarantined
      T1    A4    F4    B1     2500    20  quarantined
      T1    A5    F5    B1     2500    20  quarantined
      T1    A6    F6    B1     2500    20  quarantined
      T1    A7    F7    B1     2500    20  quarantined
      T1    A8    F8    B1     2500    20  quarantined
      T2    A2    S2    B2     2516    24  too few similar cells left
      T2    A4    S4    B3     2563    20  too few similar cells left
      T2    A5    S5    B3     2538    20  too few similar cells left
      T2    A6    S6    B3     2543    20  too few similar cells left
      """)
  })
}
