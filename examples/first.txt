node staff teachers Ada Ben
node north rooms Hall Lab
scheduler ann via staff
scheduler bob via north

10 ann book Maths Ada Hall mon-9
10 bob book Art Ben Hall mon-9  # Both of them see the hall free.
30 ann move Maths Ada Hall mon-9 to Ada Lab tue-9
50 bob view mon-9 tue-9
