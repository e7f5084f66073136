Project Heron
Discussion materials for the board of Bluepeak Software
January 2027
Footer: Strictly private and confidential
---
Financial overview
$m | 2024A | 2025A | 2026E
Revenue | 88.1 | 104.9 | 131.0
EBITDA margin | 22.6% | 17.3% | 18.4%
Source: Company filings
Footer: Project Falcon | Strictly private and confidential
---
Bluepeak at a glance
- Bluepeak is a fast-growing vendor of payroll tools, headquartered in Duluth, Minnesota
- Founded in 2011
- 3 offices and 640 employees
Notes: Expect questions on churn from North-
wind's CFO.
Footer: Project Heron | Strictly private and confidential
---
Disclaimer
Hale & Co prepared this for Bluepeak Software alone. Our customary fee is 1.25% of
transaction value, and our terms remain open for 30 days.
