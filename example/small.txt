charity: Oak Youth Club

cost: Youth worker
  project: Club
  2027-04 to 2027-06: 1,000 a month

cost: Rent
  project: Club
  2027-04 to 2027-06: 300 a month

funder: Alder Trust
  period: 2027-04 to 2027-06
  ceiling: 2,000
  heading: Staff = Youth worker
  heading: Premises = Rent

funder: Birch Fund
  period: 2027-04 to 2027-06
  ceiling: 1,500
  heading: Salaries = Youth worker
