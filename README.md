# Where the Mole Went

A puzzle for the terminal. At a dig, older things should lie deeper, but a mole has been through the
trench. Each time it entered a square, it kicked that square's find back into the one it had just
left. Lay its tunnel backward, from where it sleeps and around the stones, until every find is back
in its own layer. You have as many pieces as the mole took steps, and any tunnel that works will do.

    As it was found                              With your tunnel undone
      ☼   ↓Ω↓   ☼    ☼    ☼    ☼    ☼   Modern  ✗  ☼   ↓Ω↓   ☼    ☼    ☼    ☼    ☼

    [↓†↓]  Ω    Ω    Ω    Ω    Ω    Ω   Tudor   ✗ o.o   Ω    Ω    Ω    Ω    Ω    Ω
      ┃
      †━━━o.o   †   ▟█▙   †   ▟█▙   †   Viking  ✓  †    †    †   ▟█▙   †   ▟█▙   †

`o.o` is the mole, `▟█▙` is a stone, and `[ ]` marks the end of your tunnel. The arrows on a
misplaced find point toward its own layer. There are eight levels, and from the fourth the mole may
have crossed its own tunnel.

## Running it
It needs a UTF-8 terminal of 80 by 24. While the terminal is too small for the trench, the game
waits, and you can only quit or suspend it. Caps Lock makes no difference to the keys.

    stet build -o tmp/mole
    tmp/mole
    tmp/mole --level 8 --seed 5    # A level and a seed always give the same trench.

| Key | What it does |
|-|-|
| Arrows, or `w` `a` `s` `d` | Lays a piece. Going straight back lifts the last one |
| Backspace or `u` | Lifts the last piece |
| `c` | Lifts them all |
| Space | Undoes the tunnel again in the second view, a piece at a time |
| `h` | Shows one more step of the way that the mole really went |
| Enter | Goes on, once the trench is solved |
| `n` | Gives you another trench of the same level |
| `q` | Quits |

## What's proved
The wall:
- A step goes to the neighboring square in its direction, if that's inside the wall and holds a
  find. It moves that find to the square that was left, and changes no other square.
- Undoing a tunnel, or the first part of one, never adds or loses a find, and never moves a stone.
- A layer counts as restored exactly when it has all of its own finds and no others, and a wall is
  in order exactly when every layer is restored.

The trenches:
- Every trench was made by a journey of such steps from a wall that was in order, and doesn't start
  out solved. Journeys are drawn at random, and each is checked for this at run time before it's used.
- A trench has the depth and the length that are planned for its level. On levels 1 to 3, the mole
  never comes back to a square that it has been in.
- The trail that hints are taken from is the mole's journey backward. It restores the layers, within
  the limit.

The game:
- A move straight back lifts the last piece. Any other lays one, unless a stone, the edge or the
  limit is in the way, and then it leaves the tunnel alone and records that reason. This holds in a
  solved trench too, though the screen then says only that it's solved.
- Lifting takes up just the last piece, and clearing takes them all. Laying, lifting and clearing
  end a replay, and keep the trench and the hints.
- A tunnel is accepted exactly when it's within the limit and restores every layer. Whatever you've
  done before, you can clear your tunnel, lay any such one a piece at a time, and go on.
- Going on from an accepted tunnel starts the next level with the same seed, or after the last level,
  another trench, however many pieces are left over. From any other tunnel it changes nothing.
- The trench is always the one that the game's level and seed give. Asking for another keeps the
  level, and takes the next seed that gives a different wall.
- The wall that's worked out for the second view is the muddled one with your tunnel undone, or in a
  replay, with the pieces so far undone. Each beat of a replay undoes one more.
- Hints and replays change nothing else, and there are never more hints than steps.
- None of these actions panics, and nor does making a trench.

The screen:
- When the view is given a size that's too small for the trench, it changes nothing in the game,
  whatever key is pressed or time has passed. That it's given the terminal's real size is only tested.

Apart from that, the proofs stop at the game's state, in app.stet, and say nothing of the keys or the
screen. Those about a new trench assume that making it, or finding a different one, finishes.

## What's only tested
- That each key does its action, and that the screen shows the result: both views, each layer's ✓,
  the pieces, the hints, and whether it's solved or a piece was refused. Generated games compare
  these with a plain model after every action. Each capital is compared with its small letter.
- That keys aren't kept for later while the terminal is too small, and that the game and a replay go
  on once there's room.
- Where each piece, bracket and arrow is drawn, the colors, and the other messages, including the
  warning that a mole may have crossed its tunnel. With 16 colors or more, each layer has earth of
  its own color, and no find, stone or piece has the color of what's behind it.
- That making a trench finishes, with the level's number of stones and enough clues, and that the
  mole never turns straight back, so that following the hints lays every piece.
- The options, the pace of a replay, the message on a small terminal, quitting and putting the
  terminal back.

## The code
| In src/ | What it has |
|-|-|
| wall.stet, route.stet | The wall, the mole's step, and following and retracing a route |
| trench.stet, levels.stet | A puzzle, and how one is made up for each level |
| attempt.stet | The player's tunnel, and when it's accepted |
| app.stet | The state of a game: its level, hints and replay |
| picture.stet, view.stet, main.stet | The picture of a wall, the screen and its keys, and starting up |

src/model.tests is the plain model, and test/run.stet plays all eight levels on the built program.
