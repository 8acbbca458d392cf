claim,date,value_cents,medical_only
C-101,2024-03-15,2500000,no
C-101,2025-07-01,6000000,no
C-101,2026-02-10,9500000,no
C-102,2024-09-30,120050,yes
C-201,2025-05-20,500000,yes
C-201,2026-06-30,329950,yes
C-202,2026-07-02,4000000,yes
