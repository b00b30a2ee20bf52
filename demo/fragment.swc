# A made-up piece of a neuron, in micrometers.
# id type x y z radius parent
78 0 78.4 84.8 57.0 0.5 -1
79 0 49.5 89.2 52.5 0.5 78
80 0 37.7 77.7 50.9 0.5 79
81 0 32.4 102.4 56.8 0.5 79
