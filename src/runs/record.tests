// Runs that read a record, or refuse it.
import server/scenarios
import ./machine { check_printout, with_machine, reading, write_cells, write_designs, write_record }

test "a shipped pack counts toward the quantity, and a dismantled one only keeps its number"
    with scenarios {
  with_machine(() => {
    write_cells("""
      C1,2500,20,B1,T1,A1,no
      C2,2501,20,B1,T1,A2,no
      C3,2502,20,B1,T1,A3,no
      C4,2503,20,B1,T1,A4,no
      C5,2504,20,B1,T1,A5,no
      C6,2505,20,B1,T1,A6,no
      C7,2506,20,B1,T1,A7,no
      C8,2507,20,B1,T1,A8,no
      C9,2508,20,B1,T1,A9,no
      C10,2509,20,B1,T1,A10,no
      """)
    write_designs("""
      saw,0,2,1,2400,2700,25,20,2,10
      bank,2,1,10,2400,2700,25,50,3,0
      """)
    write_record("""
      bank,7,,
      saw,1,,
      bank,2,1,X1
      bank,2,1,X2
      bank,2,1,X3
      bank,2,1,X4
      bank,2,1,X5
      bank,2,1,X6
      bank,2,1,X7
      bank,2,1,X8
      bank,2,1,X9
      bank,2,1,X10
      """)
    check_printout(reading, 0, """
      ORDERS
      Design  Layout  Ordered  Issued  Short
      saw     2s1p          0       0      0
      bank    1s10p         2       2      0

      BATCHES, OLDEST FIRST
      Batch  Cells  Packed  Left over
      B1        10      10          0

      REPAIRS
      None.

      ASSEMBLY MAPS
      Pack bank-8 (1s10p)
      Group totals:     25045 to 25045 mAh, spread 0 (0 allowed)
      Cell capacities:  2500 to 2509 mAh, spread 9 (50 allowed)
      Cell resistances: 20 to 20 mOhm, spread 0 (3 allowed)
      Group  Total mAh  Cells
          1      25045  C1     C2   C3  C4  C5  C6  C7  C8
                        C9     C10

      PICKING ORDER
      Tray  Slot  Cell  Pack    Group
      T1    A1    C1    bank-8      1
      T1    A2    C2    bank-8      1
      T1    A3    C3    bank-8      1
      T1    A4    C4    bank-8      1
      T1    A5    C5    bank-8      1
      T1    A6    C6    bank-8      1
      T1    A7    C7    bank-8      1
      T1    A8    C8    bank-8      1
      T1    A9    C9    bank-8      1
      T1    A10   C10   bank-8      1

      LEFT OVER
      None.
      """)
  })
}
