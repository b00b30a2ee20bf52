# A made-up neuron, in micrometers.
# id type x y z radius parent
1001 0 291.3 200.2 9.3 0.5 -1
1002 0 271.5 215.3 16.4 0.5 1001
1003 0 251.3 222.0 19.7 0.5 1002
1004 0 235.4 209.8 22.8 0.5 1003
1005 0 223.3 203.1 28.4 0.5 1004
1006 0 232.4 236.5 17.2 0.5 1003
1007 0 222.1 243.9 11.4 0.5 1006
1008 0 241.8 252.9 21.7 0.5 1006
1009 0 252.9 240.5 33.2 0.5 1003
1010 0 261.5 252.9 41.4 0.5 1009
