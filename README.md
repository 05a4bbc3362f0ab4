# Four Paints for the Fields

A maker of map-coloring puzzles, where a few painted fields force the color of all the rest.
