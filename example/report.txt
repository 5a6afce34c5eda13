Moves: 4
customer  from          to            billed   price path                    notes
ann       classic       basic + efax  monthly  9.99 > 11.48 > 13.20 > 14.00
bob       classic       basic + efax  monthly  7.50                          held below 14.00 by a price lock
cho       annual-promo  basic         yearly   79.00 > 90.85 > 100.00        loses pager
eli       pro-2019      team + sso    monthly  34.00 > 30.00

Notices: 8
notify by   customer  takes effect  change
2027-01-11  bob       2027-02-10    new plan, still 7.50
2027-01-21  eli       2027-02-20    new plan, 34.00 > 30.00
2027-01-30  ann       2027-04-30    new plan, still 9.99
2027-06-01  cho       2027-07-01    new plan, 79.00 > 90.85
2027-08-02  ann       2027-10-31    9.99 > 11.48
2028-06-01  cho       2028-07-01    90.85 > 100.00
2028-08-02  ann       2028-10-31    11.48 > 13.20
2029-08-02  ann       2029-10-31    13.20 > 14.00

Can't be moved: 1
customer  plan          reason
dee       annual-promo  protected, with no current equivalent: pager
