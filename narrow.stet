// Strings that store their text at one, two or four bytes per character.

pub module
