# A small sensor board. Sizes are in millimeters, seen from the top, with y growing downward.
inner ground power

# The connector. Its pins can be probed only from the bottom.
part J1 top 4 15 5 17
pad J1.1 through rect  4 9  2.6 2.6
pad J1.2 through round 4 13 2.6
pad J1.3 through round 4 17 2.6
pad J1.4 through round 4 21 2.6

# The chip, which has a ninth pad underneath.
part U1 top 56 15 6 13
pad U1.1 top rect 51.5 10.5 2.8 1.4
pad U1.2 top rect 51.5 13.5 2.8 1.4
pad U1.3 top rect 51.5 16.5 2.8 1.4
pad U1.4 top rect 51.5 19.5 2.8 1.4
pad U1.5 top rect 60.5 19.5 2.8 1.4
pad U1.6 top rect 60.5 16.5 2.8 1.4
pad U1.7 top rect 60.5 13.5 2.8 1.4
pad U1.8 top rect 60.5 10.5 2.8 1.4
pad U1.9 top rect 56 18 3 4

part D1 top 34 11 5 7
pad D1.1 top rect 34 13 2 1.4
pad D1.2 top rect 34 9  2 1.4

part R1 top 26 20 4 2.4
pad R1.1 top rect 23.2 20 2 2.2
pad R1.2 top rect 28.8 20 2 2.2

part C1 bottom 56 4 4 2.4
pad C1.1 bottom rect 53.2 4 2 2.2
pad C1.2 bottom rect 58.8 4 2 2.2

pad OUT1 through oval 69 8  4 2.4
pad OUT2 through oval 69 22 4 2.4

# The data line, from J1.2 to U1.2. It dives under the board, and has a branch to TP5.
track top 0.4     4 13  14 13  18 9  20 9
via 20 9 1.2
track bottom 0.4  20 9  24 13  29 13
via 29 13 1.2
track top 0.4     29 13  46 13  46.5 13.5  51.5 13.5
track top 0.4     39 13  39 17
pad TP1 top    round 11 13 2
pad TP2 bottom round 25 13 2
pad TP3 top    round 45 13 2
pad TP4 top    round 16 11 1.6 covered
pad TP5 top    round 39 17 2

# The clock, through R1.
track top 0.4  4 17  12 17  15 20  23.2 20
track top 0.4  28.8 20  43 20  46.5 16.5  51.5 16.5
pad TP6 top round 17 20 2

# Power.
track power 1    4 9  9 4  46 4
via 34 4 1.4 top power
via 46 4 1.4
track top 0.8    34 4  34 9
track top 0.8    46 4  46 8  48.5 10.5  51.5 10.5
track bottom 0.8 46 4  53.2 4

# Ground.
track ground 1   4 21  9 26  60 26  64.5 21.5  64.5 4
via 51.5 26 1.4
via 64.5 4 1.4
track top 0.8    51.5 26  51.5 19.5  56 19.5
track bottom 0.8 58.8 4  64.5 4

# The outputs.
track top 0.4  60.5 10.5  66.5 10.5  69 8
track top 0.4  60.5 19.5  66.5 19.5  69 22
