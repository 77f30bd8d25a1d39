id,capacity_mah,resistance_mohm,batch,tray,slot,quarantined
C01,2512,18.2,B9,T1,A1,no
C02,2488,19.0,B9,T1,A2,no
C03,2530,18.7,B9,T1,A3,no
C04,2501,18.4,B9,T1,A4,yes
C05,2495,19.6,B9,T1,A9,no
C06,2210,21.5,B9,T1,A10,no
C07,2521,18.9,B9,T1,B1,no
C08,2640,18.1,B9,T1,B2,no
C09,2507,17.8,B10,T2,A1,no
C10,2499,18.5,B10,T2,A2,no
C11,2516,34.0,B10,T2,A3,no
C12,2568,17.9,B10,T2,A4,no
C13,2574,18.3,B10,T2,A5,no
C14,2503,18.8,B10,T2,A6,no
