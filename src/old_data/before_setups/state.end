
3704395655 26153 27 2 5204
