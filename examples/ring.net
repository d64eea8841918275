# The links north and spur run in one duct.
link north 10
link south 8
link east 6
link spur 4
link spare 5
group duct spur north spur

flow video weight 2 minimum 2 demand 12
  path 1/2 north
  path 1/3 south
  path 1/6 east
flow web demand 20
  path 1 south
flow mail demand 9
  path 1 north
  path 0 spur
  path 0 east
  path 0 spare
flow bank minimum 5/2 demand 3
  path 1 spur spare
flow night minimum 1 demand 0
  path 1 spur
flow backup demand 30
  path 1 spare
