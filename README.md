# Where the Mole Went

A puzzle for the terminal, in which you retrace the tunnel of a mole that has muddled a dig.
