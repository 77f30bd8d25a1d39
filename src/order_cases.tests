// The owner's own cases for designs that compete, each with its whole printout.
import server/scenarios
import ./runs/machine { check_printout, planning, with_machine, write_cells, write_designs }

const square = "2,2,2400,2700,25,50,3,10"

// With these rows after the torches', the older cells make drill-1.
fn check_one_drill(rows: Str, exit_code: Int, orders: Str) {
  with_machine(() => {
    write_cells("""
      O1,2650,20,B1,T1,A1,no
      O2,2650,20,B1,T1,A2,no
      O3,2650,20,B1,T1,A3,no
      O4,2650,20,B1,T1,A4,no
      N1,2500,20,B2,T2,A1,no
      N2,2500,20,B2,T2,A2,no
      N3,2500,20,B2,T2,A3,no
      N4,2500,20,B2,T2,A4,no
      N5,2500,20,B2,T2,A5,no
      N6,2500,20,B2,T2,A6,no
      """)
    write_designs("""
      torch,2,3,1,2400,2700,25,50,3,10
      {rows}
      """)
    check_printout(planning, exit_code, """
      ORDERS
      Design  Layout  Ordered  Issued  Short
      torch   3s1p          2       2      0
      {orders}

      BATCHES, OLDEST FIRST
      Batch  Cells  Packed  Left over
      B1         4       4          0
      B2         6       6          0

      ASSEMBLY MAPS
      Pack torch-1 (3s1p)
      Group totals:     2500 to 2500 mAh, spread 0 (10 allowed)
      Cell capacities:  2500 to 2500 mAh, spread 0 (50 allowed)
      Cell resistances: 20 to 20 mOhm, spread 0 (3 allowed)
      Group  Total mAh  Cells
          1       2500  N1
          2       2500  N2
          3       2500  N3

      Pack torch-2 (3s1p)
      Group totals:     2500 to 2500 mAh, spread 0 (10 allowed)
      Cell capacities:  2500 to 2500 mAh, spread 0 (50 allowed)
      Cell resistances: 20 to 20 mOhm, spread 0 (3 allowed)
      Group  Total mAh  Cells
          1       2500  N4
          2       2500  N5
          3       2500  N6

      Pack drill-1 (2s2p)
      Group totals:     5300 to 5300 mAh, spread 0 (10 allowed)
      Cell capacities:  2650 to 2650 mAh, spread 0 (50 allowed)
      Cell resistances: 20 to 20 mOhm, spread 0 (3 allowed)
      Group  Total mAh  Cells
          1       5300  O3     O1
          2       5300  O4     O2

      PICKING ORDER
      Tray  Slot  Cell  Pack     Group
      T1    A1    O1    drill-1      1
      T1    A2    O2    drill-1      2
      T1    A3    O3    drill-1      1
      T1    A4    O4    drill-1      2
      T2    A1    N1    torch-1      1
      T2    A2    N2    torch-1      2
      T2    A3    N3    torch-1      3
      T2    A4    N4    torch-2      1
      T2    A5    N5    torch-2      2
      T2    A6    N6    torch-2      3

      LEFT OVER
      None.
      """)
  })
}

test "the only pack goes to the earlier of two designs that it would serve" with scenarios {
  check_one_drill("drill,2,{square}\nsaw,1,{square}", 1, """
    drill   2s2p          2       1      1
    saw     2s2p          1       0      1
    """)
}

test "an order for two gets the pack that an order for one does" with scenarios {
  check_one_drill("drill,1,{square}", 0, "drill   2s2p          1       1      0")
  check_one_drill("drill,2,{square}", 1, "drill   2s2p          2       1      1")
}
