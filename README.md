# Where the Mole Went

A puzzle for the terminal. At a dig, older things should lie deeper, but a mole has been through the
trench. Each time it entered a square, it kicked that square's find back into the one it had just
left. Lay its tunnel backward, from where it sleeps and around the stones, until every find is back
in its own layer. You have as many pieces as the mole took steps, and any tunnel that works will do.

    As it was found                              With your tunnel undone
      ☼   ↓Ω↓   ☼    ☼    ☼    ☼    ☼   Modern  ✗  ☼   ↓Ω↓   ☼    ☼    ☼    ☼    ☼

    [↓†↓]  Ω    Ω    Ω    Ω    Ω    Ω   Tudor   ✗ o.o   Ω    Ω    Ω    Ω    Ω    Ω
      ┃
      †━━━o.o   †   ▟█▙   †   ▟█▙   †   Viking  ✓  †    †    †   ▟█▙   †   ▟█▙   †

`o.o` is the mole, `▟█▙` is a stone, and `[ ]` marks the end of your tunnel. The arrows on a
misplaced find point toward its own layer. There are eight levels, and from the fourth the mole may
have crossed its own tunnel.

## Running it
It needs a UTF-8 terminal of 80 by 24.

    stet build -o tmp/mole
    tmp/mole
    tmp/mole --level 8 --seed 5    # A level and a seed always give the same trench.

| Key | What it does |
|-|-|
| Arrows, or `w` `a` `s` `d` | Lays a piece. Going straight back lifts the last one |
| Backspace or `u` | Lifts the last piece |
| `c` | Lifts them all |
| Space | Undoes the tunnel again in the second view, a piece at a time |
| `h` | Shows one more step of the way that the mole really went |
| Enter | Goes on, once the trench is solved |
| `n` | Gives you another trench of the same level |
| `q` | Quits |

## What's proved
- A step goes to a neighboring square that holds a find, moves that find to the square that was
  left, and changes no other square.
- Undoing a tunnel, or the first part of one, never adds or loses a find, and never moves a stone.
- Every trench was made by a journey of such steps from a wall that was in order, and doesn't start
  out solved. Journeys are drawn at random, and each is checked for this before it's used.
- Retracing the mole's journey restores the layers, within the limit.
- A tunnel is accepted exactly when it's within the limit and restores every layer. Any such tunnel
  can be laid a piece at a time, and is then accepted.
- The wall that's worked out for the second view is the muddled one with your tunnel undone, or in a
  replay, with the pieces so far undone.

## What's only tested
- Looking a square up by its column and row, which the proofs share with the code.
- That making a trench finishes, and gives the level's depth, stones and length, with enough clues.
- All that's drawn, including the hints, the messages and each layer's ✓.
- The keys, the options, moving between levels, and putting the terminal back.

## The code
| In src/ | What it has |
|-|-|
| wall.stet, route.stet | The wall, the mole's step, and following and retracing a route |
| trench.stet, levels.stet | A puzzle, and how one is made up for each level |
| attempt.stet | The player's tunnel, and when it's accepted |
| app.stet | The state of a game: its level, hints and replay |
| picture.stet, view.stet, main.stet | The picture of a wall, the screen and its keys, and starting up |

test/run.stet plays all eight levels on the built program.
