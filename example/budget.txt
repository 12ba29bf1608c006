charity: Riverside Community Trust
currency: GBP

# With these lists, a cost whose category or project is misspelled is refused.
categories: Salaries, Fees, Premises, Governance
categories: Food, Travel, Equipment, Materials
projects: Core, Youth club, Garden

# Costs

cost: Coordinator's salary
  project: Core
  category: Salaries
  note: Our only employee, four days a week, with a pay rise in April 2028.
  2027-04 to 2028-03: 2,100 a month
  2028-04 to 2028-09: 2,163 a month

cost: Rent
  project: Core
  category: Premises
  2027-04 to 2028-09: 650 a month

cost: Insurance and audit
  project: Core
  category: Governance
  2027-06: 1,480
  2028-06: 1,540

cost: Session leaders
  project: Youth club
  category: Fees
  note: Two freelance leaders, one evening a week.
  2027-04 to 2028-09: 720 a month

cost: Snacks
  project: Youth club
  category: Food
  2027-04 to 2028-09: 1,600 in total

cost: Minibus hire
  project: Youth club
  category: Travel
  2027-08: 900
  2028-08: 950

cost: Polytunnel
  project: Garden
  category: Equipment
  2027-05: 3,200

cost: Seeds and compost
  project: Garden
  category: Materials
  2027-04 to 2027-09: 140 a month
  2028-03 to 2028-09: 140 a month

# Funders, with the likeliest first

funder: Alder Foundation
  period: 2027-04 to 2028-09
  ceiling: 25,000
  heading: Staff = Salaries, Fees
  heading: Activities = Food, Travel, Materials
  overhead heading: Running costs = Premises, Governance
  overhead limit: 15% of direct costs
  excludes: Equipment

funder: Borough Council
  period: 2027-09 to 2028-08
  year starts: April
  ceiling: 9,000
  projects: Youth club
  heading: Delivery = Youth club
  excludes: Food

funder: Green Spaces Fund
  period: 2027-04 to 2027-12
  year starts: January
  ceiling: 4,000
  projects: Garden
  heading: Capital = Equipment
  heading: Revenue = Materials
  heading: Volunteer expenses

funder: Community Lottery
  period: 2027-07 to 2028-06
  ceiling: 20,000
  heading: People = Salaries, Fees
  heading: Project costs = Youth club, Garden
  overhead heading: Overheads = Premises, Governance
  overhead limit: 10% of the request
  excludes: Minibus hire

funder: Hartley Family Trust
  period: 2028-01 to 2028-12
  ceiling: 7,500
  heading: Premises = Rent
  heading: Other costs = Youth club, Garden, Governance
  excludes: Salaries
