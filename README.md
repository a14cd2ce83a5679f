# narrow
A string package that stores text at one, two or four bytes per character.
