digits
### .#. ### ### #.# ### ### ### ### ###
#.# ##. ..# ..# #.# #.. #.. ..# #.# #.#
#.# .#. ### .## ### ### ### ..# ### ###
#.# .#. #.. ..# ..# ..# #.# ..# #.# ..#
### ### ### ### ..# ### ### ..# ### ###

minus, comma, crown, query
.. . #..#..# ##.
.. . ##.#.## ..#
## . ####### .#.
.. . ####### ...
.. # ....... .#.
.. # ....... ...

parcel
#####
#.#.#
#.#.#
#####

padlock
.###.
.#.#.
#####
##.##
#####
