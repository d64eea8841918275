# Capacities, minimums and demands are in Gbit/s.
link west 10
link core 12
link east 14
link spare 5

flow video weight 2 minimum 2 demand 20
  path 3/4 west core
  path 1/4 spare

flow backup demand 30
  path 1 west east

flow cloud minimum 1 demand 30
  path 1 east

flow voice weight 4 minimum 1 demand 1.5
  path 1 core east

flow web demand 9
  path 1 core
