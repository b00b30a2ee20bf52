# A made-up neuron, in micrometers.
# id type x y z radius parent
3001 0 309.0 18.6 59.6 0.5 -1
3002 0 298.8 43.4 54.6 0.5 3001
3003 0 297.5 71.1 51.0 0.5 3002
3004 0 307.0 78.1 45.2 0.5 3003
3005 0 318.8 78.6 43.0 0.5 3004
3006 0 281.5 101.2 41.1 0.5 3003
3007 0 266.1 123.9 29.3 0.5 3006
3008 0 235.5 130.8 29.3 0.5 3007
3009 0 211.4 130.5 28.4 0.5 3008
3010 0 266.6 150.0 22.8 0.5 3007
3011 0 269.9 178.5 21.6 0.5 3010
