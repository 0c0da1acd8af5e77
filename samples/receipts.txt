CORNER CAFE
Two coffees   6.40
CORNER CAFE
Lunch   17.20
HILL GARAGE
Diesel   40.00
CARD SLIP
Paid   40.00
