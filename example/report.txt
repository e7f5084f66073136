slide 2 (copied from old slide 3)
  old name in footer: Falcon
    here: Project Falcon | Strictly private and confidential
    from: old slide 3, footer
  stale figure in text: 17.3% | 18.4%
    here: EBITDA margin | 22.6% | 17.3% | 18.4%
    from: old slide 3, text: EBITDA margin | 16.1% | 17.3% | 18.4%

slide 3 (copied from old slide 2)
  old name in notes: North- wind
    here: Expect questions on churn from North- wind's CFO.
    from: old slide 2, notes: Northwind's CFO will ask about dairy prices.
  stale description in text: headquartered in Duluth, Minnesota
    here: …is a fast-growing vendor of payroll tools, headquartered in Duluth, Minnesota
    from: old slide 2, text: …is a family-owned maker of frozen desserts, headquartered in Duluth, Minnesota

Checked 4 slides: 4 leftovers.
