gentleman: standing, striding, waving, climbing
..###.. ..###.. ..###.. ..###.#
..###.. ..###.. ..###.. ..###.#
.#####. .#####. .#####. .######
..#.#.. ..#.#.. ..#.#.# ..###.#
..###.. ..###.. ..###.# ..###.#
...#... ...#... ...#.#. ...#.#.
.#####. ..###.. .####.. .####..
.#####. .#####. .####.. #.###..
..###.. #.###.# ..###.. ..####.
..#.#.. ..#.#.. ..#.#.. ..#..#.
..#.#.. .#...#. ..#.#.. ..#....
..####. .##..## ..####. ..#....

lady
.##.... .##.... .##.... ...#...
.####.. .####.. .####.. ..###.#
.##.#.. .##.#.. .##.#.# ..###.#
..###.. ..###.. ..###.# ..###.#
...#... ...#... ...#.#. ...#.#.
.#####. .#####. .####.. .####..
..###.. #.###.# ..###.. #.###..
.#####. .#####. .#####. .#####.
####### ####### ####### #######
..#.#.. ..#.#.. ..#.#.. ..#.#..
..#.#.. .#...#. ..#.#.. ..#....

robot
...#... ....#.. ..#.... ...#...
...#... ...#... ...#... ...#..#
.#####. .#####. .#####. .######
.#.#.#. .#.#.#. .#.#.#. .######
.#####. .#####. .#####. .######
...#... ...#... ...#..# ...#..#
####### .#####. ####### #######
#.###.# .#.#### #.###.. #.###..
..###.. ..###.. ..###.. ..###..
..#.#.. ..#.##. ..#.#.. ..#.##.
.##.##. .##.... .##.##. .##....

cat
....... ....... ....... ..#.#..
....... ....... ....... ..###.#
#...#.# ....#.# ....#.# ..####.
#...### #...### ....### .####..
#...### #...### .#..### #.###..
.#####. .#####. #..###. ..####.
.#####. .#####. #.####. .#.#.#.
.#...#. ..#.#.. .#####. ...#...
