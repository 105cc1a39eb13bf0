# Two schedulers both see the lab free, and the coordinator dies in the middle of a later move.
node north-staff teachers Ada Ben
node north-rooms rooms Hall Lab
node south-rooms rooms Studio
node office

scheduler ann via office
scheduler bob via south-rooms clock -5

10 ann book Art Ada Lab mon-9
10 bob book Biology Ben Lab mon-9

30 ann book Drama Ada Hall tue-9
50 ann move Drama Ada Hall tue-9 to Ada Studio wed-9
55 crash office  # Every shard has voted, and none knows the outcome.
60 bob view tue-9 wed-9
