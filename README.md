# jagged
Lists of uneven lists, nested to any depth, held as one flat list of values and one list of offsets for each level.
