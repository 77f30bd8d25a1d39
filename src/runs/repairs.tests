// Runs that replace the failed cells of recorded packs.
import server/scenarios { run_command }
import ./machine {
  check_printout, reading, saving, with_example, with_machine, write_cells, write_designs,
  write_record,
}

test "a repair is listed, mapped and picked" with scenarios {
  with_example(() => {
    write_record("torch,1,1,C14\ntorch,1,2,C04\n")
    printout = run_command(reading).stdout
    expect printout.contains("REPAIRS\ntorch-1 group 2: C04 out, C05 in\n\n")
    expect printout.contains("    1       2503  C14\n    2       2495  C05\n")
    expect printout.contains("C05   torch-1      2") and not printout.contains("C14   torch-1")
  })
}

test "a pack is saved on Monday, repaired on Tuesday, and then left alone" with scenarios {
  with_machine(() => {
    write_cells("""
      C01,2512,18.2,B10,T1,A1,no
      C02,2488,19,B10,T1,A2,no
      C03,2530,18.7,B10,T1,A3,no
      C04,2501,18.4,B10,T1,A4,no
      C05,2515,19.6,B10,T1,A5,no
      C06,2499,18.9,B10,T1,A6,no
      C07,2210,21.5,B10,T1,A7,no
      """)
    write_designs("drill,2,3,2,2400,2700,25,50,3,10")
    check_printout(saving, 1, """
      ORDERS
      Design  Layout  Ordered  Issued  Short
      drill   3s2p          2       1      1

      BATCHES, OLDEST FIRST
      Batch  Cells  Packed  Left over
      B10        7       6          1

      REPAIRS
      None.

      ASSEMBLY MAPS
      Pack drill-1 (3s2p)
      Group totals:     5013 to 5018 mAh, spread 5 (10 allowed)
      Cell capacities:  2488 to 2530 mAh, spread 42 (50 allowed)
      Cell resistances: 18.2 to 19.6 mOhm, spread 1.4 (3 allowed)
      Group  Total mAh  Cells
          1       5013  C04    C01
          2       5014  C06    C05
          3       5018  C02    C03

      PICKING ORDER
      Tray  Slot  Cell  Pack     Group
      T1    A1    C01   drill-1      1
      T1    A2    C02   drill-1      3
      T1    A3    C03   drill-1      3
      T1    A4    C04   drill-1      1
      T1    A5    C05   drill-1      2
      T1    A6    C06   drill-1      2

      LEFT OVER
      Cells  Reason
          1  capacity too low

      Tray  Slot  Cell  Batch   mAh  mOhm  Reason
      T1    A7    C07   B10    2210  21.5  capacity too low
      """)

    // On Tuesday, C05 has failed and more cells have come.
    write_cells("""
      C01,2512,18.2,B10,T1,A1,no
      C02,2488,19,B10,T1,A2,no
      C03,2530,18.7,B10,T1,A3,no
      C04,2501,18.4,B10,T1,A4,no
      C05,2515,19.6,B10,T1,A5,yes
      C06,2499,18.9,B10,T1,A6,no
      C07,2210,21.5,B10,T1,A7,no
      C08,2515,23,B8,T2,A1,no
      C09,2509,18.5,B9,T2,A2,no
      C10,2488,19,B9,T2,A3,no
      C11,2515,19,B11,T3,A1,no
      C12,2600,18,B11,T3,A2,no
      C13,2640,18.1,B11,T3,A3,no
      C14,2610,18.2,B11,T3,A4,no
      C15,2632,18.3,B11,T3,A5,no
      C16,2618,18.4,B11,T3,A6,no
      C17,2626,18.5,B11,T3,A7,no
      """)
    check_printout(saving, 0, """
      ORDERS
      Design  Layout  Ordered  Issued  Short
      drill   3s2p          2       2      0

      BATCHES, OLDEST FIRST
      Batch  Cells  Packed  Left over
      B8         1       0          1
      B9         2       1          1
      B10        7       5          2
      B11        7       6          1

      REPAIRS
      drill-1 group 2: C05 out, C09 in

      ASSEMBLY MAPS
      Pack drill-1 (3s2p)
      Group totals:     5008 to 5018 mAh, spread 10 (10 allowed)
      Cell capacities:  2488 to 2530 mAh, spread 42 (50 allowed)
      Cell resistances: 18.2 to 19 mOhm, spread 0.8 (3 allowed)
      Group  Total mAh  Cells
          1       5013  C04    C01
          2       5008  C06    C09
          3       5018  C02    C03

      Pack drill-2 (3s2p)
      Group totals:     5240 to 5244 mAh, spread 4 (10 allowed)
      Cell capacities:  2600 to 2640 mAh, spread 40 (50 allowed)
      Cell resistances: 18 to 18.5 mOhm, spread 0.5 (3 allowed)
      Group  Total mAh  Cells
          1       5244  C16    C17
          2       5242  C14    C15
          3       5240  C12    C13

      PICKING ORDER
      Tray  Slot  Cell  Pack     Group
      T2    A2    C09   drill-1      2
      T3    A2    C12   drill-2      3
      T3    A3    C13   drill-2      3
      T3    A4    C14   drill-2      2
      T3    A5    C15   drill-2      2
      T3    A6    C16   drill-2      1
      T3    A7    C17   drill-2      1

      LEFT OVER
      Cells  Reason
          3  not needed
          1  quarantined
          1  capacity too low

      Tray  Slot  Cell  Batch   mAh  mOhm  Reason
      T1    A5    C05   B10    2515  19.6  quarantined
      T1    A7    C07   B10    2210  21.5  capacity too low
      T2    A1    C08   B8     2515    23  not needed
      T2    A3    C10   B9     2488    19  not needed
      T3    A1    C11   B11    2515    19  not needed
      """)

    check_printout(reading, 0, """
      ORDERS
      Design  Layout  Ordered  Issued  Short
      drill   3s2p          2       2      0

      BATCHES, OLDEST FIRST
      Batch  Cells  Packed  Left over
      B8         1       0          1
      B9         2       1          1
      B10        7       5          2
      B11        7       6          1

      REPAIRS
      None.

      ASSEMBLY MAPS
      None.

      PICKING ORDER
      None.

      LEFT OVER
      Cells  Reason
          3  not needed
          1  quarantined
          1  capacity too low

      Tray  Slot  Cell  Batch   mAh  mOhm  Reason
      T1    A5    C05   B10    2515  19.6  quarantined
      T1    A7    C07   B10    2210  21.5  capacity too low
      T2    A1    C08   B8     2515    23  not needed
      T2    A3    C10   B9     2488    19  not needed
      T3    A1    C11   B11    2515    19  not needed
      """)
  })
}

test "repairs go by pack number, and before an earlier design's new packs" with scenarios {
  with_machine(() => {
    write_cells("""
      P1,2500,18,B1,T1,A1,no
      P2,2504,18,B1,T1,A2,yes
      P3,2500,18,B1,T1,A3,yes
      P4,2500,18,B1,T1,A4,no
      S1,2507,18,B2,T2,A1,no
      S2,2502,18,B2,T2,A10,no
      S3,2498,18,B2,T2,A2,no
      S4,2500,18,B3,T3,A1,no
      """)
    write_designs("""
      lamp,1,1,1,2502,2502,25,0,0,0
      torch,4,2,1,2400,2700,25,20,2,10
      """)
    write_record("""
      Torch,10,2,p4
      torch,2,2,P2
      torch,11,1,X1
      torch,10,1,P3
      TORCH,2,1,p1
      torch,11,2,X2
      """)

    check_printout(reading, 1, """
      ORDERS
      Design  Layout  Ordered  Issued  Short
      lamp    1s1p          1       0      1
      torch   2s1p          4       4      0

      BATCHES, OLDEST FIRST
      Batch  Cells  Packed  Left over
      B1         4       2          2
      B2         3       3          0
      B3         1       1          0

      REPAIRS
      torch-2 group 2: P2 out, S3 in
      torch-10 group 1: P3 out, S2 in

      ASSEMBLY MAPS
      Pack torch-2 (2s1p)
      Group totals:     2498 to 2500 mAh, spread 2 (10 allowed)
      Cell capacities:  2498 to 2500 mAh, spread 2 (20 allowed)
      Cell resistances: 18 to 18 mOhm, spread 0 (2 allowed)
      Group  Total mAh  Cells
          1       2500  P1
          2       2498  S3

      Pack torch-10 (2s1p)
      Group totals:     2500 to 2502 mAh, spread 2 (10 allowed)
      Cell capacities:  2500 to 2502 mAh, spread 2 (20 allowed)
      Cell resistances: 18 to 18 mOhm, spread 0 (2 allowed)
      Group  Total mAh  Cells
          1       2502  S2
          2       2500  P4

      Pack torch-12 (2s1p)
      Group totals:     2500 to 2507 mAh, spread 7 (10 allowed)
      Cell capacities:  2500 to 2507 mAh, spread 7 (20 allowed)
      Cell resistances: 18 to 18 mOhm, spread 0 (2 allowed)
      Group  Total mAh  Cells
          1       2507  S1
          2       2500  S4

      PICKING ORDER
      Tray  Slot  Cell  Pack      Group
      T2    A1    S1    torch-12      1
      T2    A2    S3    torch-2       2
      T2    A10   S2    torch-10      1
      T3    A1    S4    torch-12      2

      LEFT OVER
      Cells  Reason
          2  quarantined

      Tray  Slot  Cell  Batch   mAh  mOhm  Reason
      T1    A2    P2    B1     2504    18  quarantined
      T1    A3    P3    B1     2500    18  quarantined
      """)
  })
}

test "several failed cells are all replaced or none is, and no pack stands in for a held one"
    with scenarios {
  with_machine(() => {
    write_cells("""
      A1,2490,18,B1,T1,A1,no
      A2,2510,18,B1,T1,A2,yes
      A3,2520,18,B1,T1,A3,no
      A4,2480,18,B1,T1,A4,yes
      D1,2590,18,B1,T1,B1,yes
      D2,2610,18,B1,T1,B2,no
      D3,2620,18,B1,T1,B3,no
      D4,2580,18,B1,T1,B4,yes
      E1,2450,18,B1,T1,C1,no
      E2,2450,18,B1,T1,C2,no
      E3,2450,18,B1,T1,C3,no
      E4,2444,18,B1,T1,C4,no
      S1,2590,18,B2,T2,A1,no
      S2,2493,18,B2,T2,A2,no
      S3,2525,18,B2,T2,A3,no
      S4,2690,18,B2,T2,A4,no
      S5,2690,18,B2,T2,A5,no
      S6,2690,18,B2,T2,A6,no
      S7,2690,18,B2,T2,A7,no
      """)
    write_designs("saw,3,2,2,2400,2700,25,50,3,5")
    write_record("""
      saw,1,1,D1
      saw,1,1,D2
      saw,1,2,D3
      saw,1,2,D4
      saw,2,1,A2
      saw,2,1,A1
      saw,2,2,A3
      saw,2,2,A4
      saw,3,1,E1
      saw,3,1,E2
      saw,3,2,E3
      saw,3,2,E4
      """)

    check_printout(reading, 1, """
      ORDERS
      Design  Layout  Ordered  Issued  Short
      saw     2s2p          3       1      2

      BATCHES, OLDEST FIRST
      Batch  Cells  Packed  Left over
      B1        12      10          2
      B2         7       2          5

      REPAIRS
      saw-1 on hold
      saw-2 group 1: A2 out, S3 in
      saw-2 group 2: A4 out, S2 in
      saw-3 on hold

      ASSEMBLY MAPS
      Pack saw-2 (2s2p)
      Group totals:     5013 to 5015 mAh, spread 2 (5 allowed)
      Cell capacities:  2490 to 2525 mAh, spread 35 (50 allowed)
      Cell resistances: 18 to 18 mOhm, spread 0 (3 allowed)
      Group  Total mAh  Cells
          1       5015  S3     A1
          2       5013  A3     S2

      PICKING ORDER
      Tray  Slot  Cell  Pack   Group
      T2    A2    S2    saw-2      2
      T2    A3    S3    saw-2      1

      LEFT OVER
      Cells  Reason
          5  not needed
          2  quarantined

      Tray  Slot  Cell  Batch   mAh  mOhm  Reason
      T1    A2    A2    B1     2510    18  quarantined
      T1    A4    A4    B1     2480    18  quarantined
      T2    A1    S1    B2     2590    18  not needed
      T2    A4    S4    B2     2690    18  not needed
      T2    A5    S5    B2     2690    18  not needed
      T2    A6    S6    B2     2690    18  not needed
      T2    A7    S7    B2     2690    18  not needed
      """)
  })
}

test "a pack that has lost a cell of each group is repaired, past older spares" with scenarios {
  with_machine(() => {
    write_cells("""
      K1,2482,20,B1,T1,A1,no
      K2,2506,20,B1,T1,A2,no
      K3,2488,20,B1,T1,A3,no
      K4,2512,20,B1,T1,A4,no
      F1,2518,20,B1,T1,B1,yes
      F2,2494,20,B1,T1,B2,yes
      F3,2512,20,B1,T1,B3,yes
      F4,2488,20,B1,T1,B4,yes
      O1,2479,20,B2,T2,A1,no
      O2,2478,20,B2,T2,A2,no
      O3,2479,20,B2,T2,A3,no
      N1,2518,20,B3,T3,A1,no
      N2,2494,20,B3,T3,A2,no
      N3,2512,20,B3,T3,A3,no
      N4,2488,20,B3,T3,A4,no
      """)
    write_designs("mower,1,4,2,2400,2700,25,50,3,5")
    write_record("""
      mower,1,1,K1
      mower,1,1,F1
      mower,1,2,K2
      mower,1,2,F2
      mower,1,3,K3
      mower,1,3,F3
      mower,1,4,K4
      mower,1,4,F4
      """)
    check_printout(reading, 0, """
      ORDERS
      Design  Layout  Ordered  Issued  Short
      mower   4s2p          1       1      0

      BATCHES, OLDEST FIRST
      Batch  Cells  Packed  Left over
      B1         8       4          4
      B2         3       0          3
      B3         4       4          0

      REPAIRS
      mower-1 group 1: F1 out, N1 in
      mower-1 group 2: F2 out, N2 in
      mower-1 group 3: F3 out, N3 in
      mower-1 group 4: F4 out, N4 in

      ASSEMBLY MAPS
      Pack mower-1 (4s2p)
      Group totals:     5000 to 5000 mAh, spread 0 (5 allowed)
      Cell capacities:  2482 to 2518 mAh, spread 36 (50 allowed)
      Cell resistances: 20 to 20 mOhm, spread 0 (3 allowed)
      Group  Total mAh  Cells
          1       5000  K1     N1
          2       5000  K2     N2
          3       5000  K3     N3
          4       5000  K4     N4

      PICKING ORDER
      Tray  Slot  Cell  Pack     Group
      T3    A1    N1    mower-1      1
      T3    A2    N2    mower-1      2
      T3    A3    N3    mower-1      3
      T3    A4    N4    mower-1      4

      LEFT OVER
      Cells  Reason
          4  quarantined
          3  not needed

      Tray  Slot  Cell  Batch   mAh  mOhm  Reason
      T1    B1    F1    B1     2518    20  quarantined
      T1    B2    F2    B1     2494    20  quarantined
      T1    B3    F3    B1     2512    20  quarantined
      T1    B4    F4    B1     2488    20  quarantined
      T2    A1    O1    B2     2479    20  not needed
      T2    A2    O2    B2     2478    20  not needed
      T2    A3    O3    B2     2479    20  not needed
      """)
  })
}

test "a pack that has lost every cell is repaired, past older spares that don't fit"
    with scenarios {
  with_machine(() => {
    write_cells("""
      F1,2500,20,B1,T1,A1,yes
      F2,2500,20,B1,T1,A2,yes
      F3,2500,20,B1,T1,A3,yes
      F4,2500,20,B1,T1,A4,yes
      O1,2450,20,B2,T2,A1,no
      O2,2460,20,B2,T2,A2,no
      N1,2500,20,B3,T3,A1,no
      N2,2500,20,B3,T3,A2,no
      N3,2500,20,B3,T3,A3,no
      N4,2500,20,B3,T3,A4,no
      """)
    write_designs("drill,2,2,2,2400,2700,25,50,3,5")
    write_record("""
      drill,1,1,F1
      drill,1,1,F2
      drill,1,2,F3
      drill,1,2,F4
      """)
    check_printout(reading, 1, """
      ORDERS
      Design  Layout  Ordered  Issued  Short
      drill   2s2p          2       1      1

      BATCHES, OLDEST FIRST
      Batch  Cells  Packed  Left over
      B1         4       0          4
      B2         2       0          2
      B3         4       4          0

      REPAIRS
      drill-1 group 1: F1 out, N1 in
      drill-1 group 1: F2 out, N2 in
      drill-1 group 2: F3 out, N3 in
      drill-1 group 2: F4 out, N4 in

      ASSEMBLY MAPS
      Pack drill-1 (2s2p)
      Group totals:     5000 to 5000 mAh, spread 0 (5 allowed)
      Cell capacities:  2500 to 2500 mAh, spread 0 (50 allowed)
      Cell resistances: 20 to 20 mOhm, spread 0 (3 allowed)
      Group  Total mAh  Cells
          1       5000  N1     N2
          2       5000  N3     N4

      PICKING ORDER
      Tray  Slot  Cell  Pack     Group
      T3    A1    N1    drill-1      1
      T3    A2    N2    drill-1      1
      T3    A3    N3    drill-1      2
      T3    A4    N4    drill-1      2

      LEFT OVER
      Cells  Reason
          4  quarantined
          2  too few similar cells left

      Tray  Slot  Cell  Batch   mAh  mOhm  Reason
      T1    A1    F1    B1     2500    20  quarantined
      T1    A2    F2    B1     2500    20  quarantined
      T1    A3    F3    B1     2500    20  quarantined
      T1    A4    F4    B1     2500    20  quarantined
      T2    A1    O1    B2     2450    20  too few similar cells left
      T2    A2    O2    B2     2460    20  too few similar cells left
      """)
  })
}

test "a pack that has lost every cell gets the only pack that the spares make" with scenarios {
  with_machine(() => {
    write_cells("""
      F1,2500,20,B1,T1,A1,yes
      F2,2500,20,B1,T1,A2,yes
      F3,2500,20,B1,T1,A3,yes
      F4,2500,20,B1,T1,A4,yes
      F5,2500,20,B1,T1,A5,yes
      F6,2500,20,B1,T1,A6,yes
      F7,2500,20,B1,T1,A7,yes
      F8,2500,20,B1,T1,A8,yes
      S1,2521,20,B2,T2,A1,no
      S2,2516,24,B2,T2,A2,no
      S3,2522,21,B2,T2,A3,no
      S4,2563,20,B3,T2,A4,no
      S5,2538,20,B3,T2,A5,no
      S6,2543,20,B3,T2,A6,no
      S7,2525,23,B4,T2,A7,no
      S8,2518,21,B4,T2,A8,no
      S9,2527,20,B4,T2,A9,no
      S10,2518,20,B4,T2,A10,no
      S11,2530,21,B4,T2,A11,no
      S12,2524,23,B4,T2,A12,no
      """)
    write_designs("drill,2,4,2,2400,2700,25,50,3,5")
    write_record("""
      drill,1,1,F1
      drill,1,1,F2
      drill,1,2,F3
      drill,1,2,F4
      drill,1,3,F5
      drill,1,3,F6
      drill,1,4,F7
      drill,1,4,F8
      """)
    check_printout(reading, 1, """
      ORDERS
      Design  Layout  Ordered  Issued  Short
      drill   4s2p          2       1      1

      BATCHES, OLDEST FIRST
      Batch  Cells  Packed  Left over
      B1         8       0          8
      B2         3       2          1
      B3         3       0          3
      B4         6       6          0

      REPAIRS
      drill-1 group 1: F1 out, S8 in
      drill-1 group 1: F2 out, S11 in
      drill-1 group 2: F3 out, S10 in
      drill-1 group 2: F4 out, S9 in
      drill-1 group 3: F5 out, S3 in
      drill-1 group 3: F6 out, S12 in
      drill-1 group 4: F7 out, S1 in
      drill-1 group 4: F8 out, S7 in

      ASSEMBLY MAPS
      Pack drill-1 (4s2p)
      Group totals:     5045 to 5048 mAh, spread 3 (5 allowed)
      Cell capacities:  2518 to 2530 mAh, spread 12 (50 allowed)
      Cell resistances: 20 to 23 mOhm, spread 3 (3 allowed)
      Group  Total mAh  Cells
          1       5048  S8     S11
          2       5045  S10    S9
          3       5046  S3     S12
          4       5046  S1     S7

      PICKING ORDER
      Tray  Slot  Cell  Pack     Group
      T2    A1    S1    drill-1      4
      T2    A3    S3    drill-1      3
      T2    A7    S7    drill-1      4
      T2    A8    S8    drill-1      1
      T2    A9    S9    drill-1      2
      T2    A10   S10   drill-1      2
      T2    A11   S11   drill-1      1
      T2    A12   S12   drill-1      3

      LEFT OVER
      Cells  Reason
          8  quarantined
          4  too few similar cells left

      Tray  Slot  Cell  Batch   mAh  mOhm  Reason
      T1    A1    F1    B1     2500    20  quarantined
      T1    A2    F2    B1     2500    20  quarantined
      T1    A3    F3    B1     2500    20  quarantined
      T1    A4    F4    B1     2500    20  quarantined
      T1    A5    F5    B1     2500    20  quarantined
      T1    A6    F6    B1     2500    20  quarantined
      T1    A7    F7    B1     2500    20  quarantined
      T1    A8    F8    B1     2500    20  quarantined
      T2    A2    S2    B2     2516    24  too few similar cells left
      T2    A4    S4    B3     2563    20  too few similar cells left
      T2    A5    S5    B3     2538    20  too few similar cells left
      T2    A6    S6    B3     2543    20  too few similar cells left
      """)
  })
}
