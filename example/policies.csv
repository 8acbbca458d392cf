policy,employer,valuation_date,expected_primary_cents,expected_excess_cents
WC-2023-17,Acme Tools,2025-07-01,700000,1700000
WC-2024-17,Acme Tools,2026-07-01,800000,1800000
WC-2024-52,Birch Bakery,2026-04-01,300000,600000
