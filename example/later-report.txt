Moves: 2
customer  from          to            billed   price path                    notes
ann       classic       basic + efax  monthly  9.99 > 11.48 > 13.20 > 14.00
cho       annual-promo  basic         yearly   79.00 > 90.85 > 100.00        loses pager

Already moved: 2
customer  from      to            billed   price path  notes
bob       classic   basic + efax  monthly  7.50        held below 14.00 by a price lock
eli       pro-2019  team + sso    monthly  30.00

Notices: 4
notify by   customer  takes effect  change
2027-08-02  ann       2027-10-31    9.99 > 11.48
2028-06-01  cho       2028-07-01    90.85 > 100.00
2028-08-02  ann       2028-10-31    11.48 > 13.20
2029-08-02  ann       2029-10-31    13.20 > 14.00

Can't be moved: 1
customer  plan          reason
dee       annual-promo  protected, with no current equivalent: pager

Notices to correct: 1
date        customer  reason
2027-07-01  cho       they'll pay less
