Return ann: covered (effective 13,000.00, placed 13,000.00, uncovered 0.00)
  Replaced     Amount  Corrected by
  A1        50,000.00  A3

  Removed from    Amount  Also in  Document
  A2            2,000.00  A3       Acme paid invoice 17 by card

  Report  Payer  Category  Effective  Placed on    Amount
  A2      PayCo  card       8,000.00  business   8,000.00
  A3      Acme   fees       5,000.00  business   1,000.00
                                      other      4,000.00

  Line      Declared  Absorbed  Unused
  business  9,000.00  9,000.00    0.00
  other     4,000.00  4,000.00    0.00

Return bo: SHORTFALL (effective 62,500.25, placed 61,000.00, uncovered 1,500.25)
  Reported   14,500.25  in B2, B3
  Declared   13,000.00  on every line available: business, rents
  Shortfall   1,500.25  which no permitted placement removes

  Report  Payer     Category  Effective  Placed on       Amount
  B1      Mill      salary    48,000.00  wages        48,000.00
  B2      PayCo     card       9,500.25  business      7,000.00
                                         rents         2,500.25
  B3      Lettings  rent       5,000.00  rents         3,499.75
                                         (uncovered)   1,500.25

  Line       Declared   Absorbed    Unused
  wages     52,000.00  48,000.00  4,000.00
  business   7,000.00   7,000.00      0.00
  rents      6,000.00   6,000.00      0.00

2 returns, 1 flagged (effective 75,500.25, placed 74,000.00, uncovered 1,500.25)
