// Three red tiles, three blue and one yellow, with two gaps and three walls.
R R # B
R . . B
# Y B #
