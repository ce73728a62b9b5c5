# One Cell Changed

A cellular automaton toy for the terminal. Rewind, flip a single cell, and watch the difference spread between the old history and the new.

    stet build
    tmp/main
