# A made-up neuron, in micrometers. Nodes 2950 and 2951 are a tracing mistake.
# id type x y z radius parent
2001 0 260.2 261.5 8.6 0.5 -1
2002 0 246.4 234.0 19.0 0.5 2001
2003 0 234.4 225.1 21.4 0.5 2002
2004 0 248.8 189.9 32.4 0.5 2002
2005 0 262.7 141.4 47.6 0.5 2004
2006 0 288.8 85.7 50.3 0.5 2005
2007 0 299.2 71.7 63.0 0.5 2006
2008 0 319.7 87.6 56.4 0.5 2006
2009 0 351.1 89.3 52.9 0.5 2008
2010 0 363.8 76.7 51.6 0.5 2009
2011 0 367.7 103.4 56.2 0.5 2009
2950 0 282.0 150.0 70.0 0.5 2005
2951 0 306.0 158.0 88.0 0.5 2950
