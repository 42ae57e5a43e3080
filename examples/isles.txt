# The Assembly of the Isles, a fictional chamber of 30 seats.
chamber 30
side Harbour
side Orchard

# mood NAME | WEIGHT
mood Harbour tide | 3
mood Dead heat | 4
mood Orchard surge | 3

# Each field of odds is a mood's, in the order above, and has a percentage for each side.
#        name          | seats | tide  | heat  | surge
district Port Ansel    | 6     | 95 5  | 85 15 | 65 35
district Saltmarsh     | 3     | 90 10 | 70 30 | 45 55
district Gull Point    | 2     | 85 15 | 50 50 | 15 85
district Midwick       | 5     | 75 25 | 50 50 | 25 75
district Tern Island   | 1     | 70 30 | 55 45 | 35 65
district Long Acre     | 4     | 55 45 | 35 65 | 10 90
district Cider Vale    | 5     | 30 70 | 12 88 | 2 98
district High Pasture  | 3     | 20 80 | 5 95  | 0.5 99.5
district The Lightship | 1     | 100 - | 100 - | 100 -
