# A made-up neuron, in micrometers.
# id type x y z radius parent
1 0 140.0 260.0 10.0 0.5 -1
2 0 152.0 235.0 18.0 0.5 1
3 0 166.0 226.0 22.0 0.5 2
4 0 150.0 190.0 34.0 0.5 2
5 0 138.0 140.0 46.0 0.5 4
6 0 112.0 84.0 52.0 0.5 5
7 0 100.0 70.0 62.0 0.5 6
8 0 80.0 86.0 56.0 0.5 6
9 0 50.0 90.0 54.0 0.5 8
10 0 36.0 78.0 52.0 0.5 9
11 0 34.0 104.0 58.0 0.5 9
