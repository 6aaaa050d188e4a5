digits
### .#. ### ### #.# ### ### ### ### ###
#.# ##. ..# ..# #.# #.. #.. ..# #.# #.#
#.# .#. ### .## ### ### ### ..# ### ###
#.# .#. #.. ..# ..# ..# #.# ..# #.# ..#
### ### ### ### ..# ### ### ..# ### ###

minus, comma, crown, query
.. . #..#..# ##.
.. . ##.#.## ..#
## . ####### .#.
.. . ####### ...
.. # ....... .#.
.. # ....... ...
