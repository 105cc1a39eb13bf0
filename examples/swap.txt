# Two lessons swap periods as one change, and bob looks on while its coordinator dies.
node staff teachers Ada Ben
node rooms rooms Hall
node office

scheduler ann via office
scheduler bob via rooms

10 ann book Maths Ada Hall mon-9 and book Art Ben Hall mon-10

50 ann move Maths Ada Hall mon-9 to Ada Hall mon-10
   and move Art Ben Hall mon-10 to Ben Hall mon-9
54 crash office
55 bob view mon-9 mon-10
