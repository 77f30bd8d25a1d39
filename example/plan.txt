ORDERS
Design  Layout  Ordered  Issued  Short
drill   3s2p          1       1      0
torch   2s1p          2       2      0

BATCHES, OLDEST FIRST
Batch  Cells  Packed  Left over
B9         8       5          3
B10        6       5          1

ASSEMBLY MAPS
Pack drill-1 (3s2p)
Group totals:     5011 to 5018 mAh, spread 7 (10 allowed)
Cell capacities:  2488 to 2530 mAh, spread 42 (50 allowed)
Cell resistances: 18.2 to 19.6 mOhm, spread 1.4 (3 allowed)
Group  Total mAh  Cells
    1       5011  C10    C01
    2       5016  C05    C07
    3       5018  C02    C03

Pack torch-1 (2s1p)
Group totals:     2503 to 2507 mAh, spread 4 (10 allowed)
Cell capacities:  2503 to 2507 mAh, spread 4 (20 allowed)
Cell resistances: 17.8 to 18.8 mOhm, spread 1 (2 allowed)
Group  Total mAh  Cells
    1       2507  C09
    2       2503  C14

Pack torch-2 (2s1p)
Group totals:     2568 to 2574 mAh, spread 6 (10 allowed)
Cell capacities:  2568 to 2574 mAh, spread 6 (20 allowed)
Cell resistances: 17.9 to 18.3 mOhm, spread 0.4 (2 allowed)
Group  Total mAh  Cells
    1       2574  C13
    2       2568  C12

PICKING ORDER
Tray  Slot  Cell  Pack     Group
T1    A1    C01   drill-1      1
T1    A2    C02   drill-1      3
T1    A3    C03   drill-1      3
T1    A9    C05   drill-1      2
T1    B1    C07   drill-1      2
T2    A1    C09   torch-1      1
T2    A2    C10   drill-1      1
T2    A4    C12   torch-2      2
T2    A5    C13   torch-2      1
T2    A6    C14   torch-1      2

LEFT OVER
Cells  Reason
    1  quarantined
    1  capacity too low
    1  not needed
    1  resistance too high

Tray  Slot  Cell  Batch   mAh  mOhm  Reason
T1    A4    C04   B9     2501  18.4  quarantined
T1    A10   C06   B9     2210  21.5  capacity too low
T1    B2    C08   B9     2640  18.1  not needed
T2    A3    C11   B10    2516    34  resistance too high
