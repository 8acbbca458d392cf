claim,date,value_cents
C-101,2024-03-15,2500000
C-101,2025-07-01,6000000
C-101,2026-02-10,9500000
C-102,2024-09-30,120050
C-201,2025-05-20,500000
C-201,2026-06-30,329950
C-202,2026-07-02,4000000
