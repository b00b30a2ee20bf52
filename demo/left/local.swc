# A made-up neuron, in micrometers.
# id type x y z radius parent
1 0 110.0 200.0 10.0 0.5 -1
2 0 130.0 215.0 15.0 0.5 1
3 0 150.0 222.0 20.0 0.5 2
4 0 165.0 210.0 24.0 0.5 3
5 0 176.0 202.0 30.0 0.5 4
6 0 166.0 236.0 18.0 0.5 3
7 0 178.0 244.0 12.0 0.5 6
8 0 160.0 254.0 22.0 0.5 6
9 0 146.0 240.0 34.0 0.5 3
10 0 138.0 252.0 42.0 0.5 9
