date,order,amount
2026-01-05,1001,$120.00
2026-01-19,1002,$85.50
2026-01-31,1003,$99.00
2026-02-02,1004,$210.00
2026-02-27,1005,$105.25
2026-03-09,1006,$150.00
2026-03-10,1007,$60.00
2026-03-30,1008,$88.00
2026-04-14,1009,$175.00
2026-04-21,1010,
2026-04-28,1011,$130.00
2026-05-06,1012,$190.75
2026-05-25,1013,$140.00
2026-06-08,1014,$160.00
2026-06-22,1015,$150.00
2026-08-03,1016,$40.00
