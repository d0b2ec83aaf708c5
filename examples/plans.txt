Week of 2027-03-01

Tuesday 2027-03-02
  16:00-17:00  School Yard  practice  Hill Primary  rained off
  17:00-18:00  Park 1       extra     Vale High     partly rained off
  18:00-19:00  Park 1       practice  Sparks U13
  19:00-20:00  Park 1       practice  Comets
  20:00-21:00  Park 1       practice  Swifts

Thursday 2027-03-04
  16:00-17:00  School Yard  practice  Vale High
  17:00-18:00  Park 1       extra     Sparks U13
  18:00-19:00  Park 1       extra     Comets
  19:00-20:00  Park 1       match     Comets v Swifts
  20:00-21:00  Park 1       practice  Owls

Teams with no practice
  Masters  displaced by a match or a closure

Tally, in minutes of a whole court (daylight/floodlit)
  Team          Practised  Was owed  Repaid  Rain  Displaced  Credited  Now owed
  Hill Primary  -          -         -       60/0  -          -         60/0
  Vale High     90/0       -         -       30/0  -          -         30/0
  Sparks U13    60/60      -         -       -     -          -         -
  Comets        4/116      -         -       -     -          -         -
  Swifts        0/60       -         -       -     -          -         -
  Owls          0/60       -         -       -     -          -         -
  Masters       -          -         -       -     0/60       -         0/60

Week of 2027-03-08

Tuesday 2027-03-09
  16:00-17:00  School Yard  practice  Hill Primary
  17:00-18:00  Park 1       make-up   Vale High
  18:00-19:00  Park 1       practice  Sparks U13
  19:00-20:00  Park 1       practice  Owls
  20:00-21:00  Park 1       practice  Swifts

Thursday 2027-03-11
  16:00-17:00  School Yard        practice  Vale High
  17:00-18:00  School Yard        make-up   Hill Primary
  18:00-19:00  Park 1             practice  Comets
  19:00-20:00  Park 1             practice  Masters
  20:00-21:00  Park 1, near half  extra     Owls
  20:00-21:00  Park 1, far half   extra     Swifts

Tally, in minutes of a whole court (daylight/floodlit)
  Team          Practised  Was owed  Repaid  Rain  Displaced  Credited  Now owed
  Hill Primary  120/0      60/0      60/0    -     -          -         -
  Vale High     120/0      30/0      30/0    -     -          -         -
  Sparks U13    12/48      -         -       -     -          -         -
  Comets        16/44      -         -       -     -          -         -
  Swifts        0/90       -         -       -     -          -         -
  Owls          0/90       -         -       -     -          -         -
  Masters       0/60       0/60      -       -     -          -         0/60
