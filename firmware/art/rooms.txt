lounge: two frames
..........#########... ..........#########...
..........#.......#... ..........#.......#...
..........#..#..#.#... ..........#..#..#.#...
..........#.###...#... ..........#.###...#...
..........#########... ..........#########...
...#...#.............. ...#...#..............
....#.#............... ....#.#...............
.....#................ .....#................
.#########............ .#########............
.#......##.........##. .#......##.........##.
.#.#.#..##........#..# .#..#.#.##........#..#
.#..#.#.##........#..# .#.#.#..##........#..#
.#......##........#..# .#......##........#..#
.#########...######..# .#########...######..#
..#.....#....#.......# ..#.....#....#.......#
..#.....#....######### ..#.....#....#########
.#.......#....#.....#. .#.......#....#.....#.

kitchen
............#......... ............#.........
...........###..##.#.. ...........###..##.#..
...........###..##.#.. ...........###..##.#..
..........###########. ..........###########.
.#######.............. .#######..............
.#.....#.............. .#.....#..............
.#...#.#.....#........ .#...#.#......#.......
.#.....#......#....... .#.....#.....#........
.#######.............. .#######..............
.#.....#...#.###...... .#.....#...#.###......
.#...#.#....#####..... .#...#.#....#####.....
.#...#.#....#####..... .#...#.#....#####.....
.#.....#..###########. .#.....#..###########.
.#.....#..#.........#. .#.....#..#.........#.
.#.....#..#.#######.#. .#.....#..#.#######.#.
.#.....#..#.#.....#.#. .#.....#..#.#.....#.#.
.#.....#..#.#######.#. .#.....#..#.#######.#.
.#.....#..#.........#. .#.....#..#.........#.
.#######..###########. .#######..###########.

bedroom
........###########... ........###########...
........#.........#... ........#.........#...
........#..##...#.#... ........#..##.....#...
........#.##......#... ........#.##......#...
........#.##......#... ........#.##...#..#...
........#..##.....#... ........#..##.....#...
........#.........#... ........#.........#...
.......#############.. .......#############..
...................... ......................
...................... ......................
.#.................... .#....................
.#.................... .#....................
.#.####.............#. .#.####.............#.
.#.#..#.###########.#. .#.#..#.###########.#.
.#.####.#.........#.#. .#.####.#.........#.#.
.####################. .####################.
.#..................#. .#..................#.
.#..................#. .#..................#.

bathroom
..............####.... ..............####....
..............#..#.... ..............#..#....
.............###.#.... .............###.#....
..####...........#.... ..####...........#....
.#....#.....#.#..#.... .#....#......#.#.#....
.#.#..#..........#.... .#.#..#..........#....
.#....#......#.#.#.... .#....#.....#.#..#....
..####...........#.... ..####...........#....
............#.#..#.... .............#.#.#....
......##.........#.... .................#....
.....###..#......#.... ......##..#......#....
......#####......#.... .....######......#....
..##################.. ..##################..
...#..............#... ...#..............#...
...#..............#... ...#..............#...
....#............#.... ....#............#....
.....############..... .....############.....
.....#..........#..... .....#..........#.....

study
.##########.....###... .##########.....###...
.#........#....#...#.. .#........#....#...#..
.#.#.##...#...#..#..#. .#.#.##...#...#..#..#.
.#.#.##.#.#...#..##.#. .#.#.##.#.#...#..##.#.
.#.#.##.#.#...#.....#. .#.#.##.#.#...#.....#.
.##########....#...#.. .##########....#...#..
.#........#....#####.. .#........#....#####..
.#.##...#.#....#...#.. .#.##...#.#....#...#..
.#.##.#.#.#....#...#.. .#.##.#.#.#....#...#..
.#.##.#.#.#....#.#.#.. .#.##.#.#.#....#.#.#..
.##########....#.#.#.. .##########....#.#.#..
.#........#....##..#.. .#........#....#..##..
.#........#....##..#.. .#........#....#..##..
.#...##...#....#...#.. .#...##...#....#...#..
.#........#....#...#.. .#........#....#...#..
.#........#....#...#.. .#........#....#...#..
.##########...#######. .##########...#######.

conservatory
...................... ......................
.....#................ ....#.................
..#..#..#............. ..#..#..#.............
...#.#.#..############ ...#.#.#..############
.#..###..##.......#..# .#..###..##..........#
..#..#..#.#..........# ..#..#..#.#..#.......#
...#.#.#..#.#.##..#..# ...#.#.#..#....##.#..#
....###...#..####....# ....###...#...####...#
.....#....#.#.##.....# .....#....#....##.#..#
.....#....#..........# .....#....#..........#
..#######.############ ..#######.############
..#.....#...#......#.. ..#.....#...#......#..
...#...#....#......#.. ...#...#....#......#..
...#...#....#......#.. ...#...#....#......#..
...#####....#......#.. ...#####....#......#..
