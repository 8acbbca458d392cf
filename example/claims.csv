claim,policy
C-101,WC-2023-17
C-102,WC-2023-17
C-201,WC-2024-17
C-202,WC-2024-17
