# A made-up neuron, in micrometers.
# id type x y z radius parent
1 0 90.0 20.0 60.0 0.5 -1
2 0 100.0 45.0 55.0 0.5 1
3 0 104.0 70.0 50.0 0.5 2
4 0 92.0 78.0 46.0 0.5 3
5 0 80.0 80.0 44.0 0.5 4
6 0 120.0 100.0 40.0 0.5 3
7 0 135.0 125.0 30.0 0.5 6
8 0 165.0 130.0 28.0 0.5 7
9 0 190.0 132.0 28.0 0.5 8
10 0 134.0 150.0 24.0 0.5 7
11 0 130.0 180.0 20.0 0.5 10
