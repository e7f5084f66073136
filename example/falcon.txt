Project Falcon
Discussion materials for the board of Northwind Foods
March 2026
Footer: Strictly private and confidential
---
Northwind at a glance
- Northwind is a family-owned maker of frozen desserts, headquartered in Duluth, Minnesota
- Founded in 1987
- 14 plants and 2,350 employees
Notes: Northwind's CFO will ask about dairy prices.
Footer: Project Falcon | Strictly private and confidential
---
Financial overview
$m | 2024A | 2025A | 2026E
Revenue | 310.2 | 355.0 | 412.5
EBITDA margin | 16.1% | 17.3% | 18.4%
Source: Company filings
Footer: Project Falcon | Strictly private and confidential
---
Disclaimer
Hale & Co prepared this for Northwind Foods alone. Our customary fee is 1.25% of
transaction value, and our terms remain open for 30 days.
