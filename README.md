# Where the Mole Went

A puzzle for the terminal. At a dig, older things should lie deeper, but a mole has been through the
trench. Each time it entered a square, it kicked that square's find back into the one it had just
left. Lay its tunnel backward, from where it sleeps and around the stones, until every find is back
in its own layer. You have as many pieces as the mole took steps, and any tunnel that works will do.

    As it was found                              With your tunnel undone
      ☼   ↓Ω↓   ☼    ☼    ☼    ☼    ☼   Modern  ✗  ☼   ↓Ω↓   ☼    ☼    ☼    ☼    ☼

    [↓†↓]  Ω    Ω    Ω    Ω    Ω    Ω   Tudor   ✗ o.o   Ω    Ω    Ω    Ω    Ω    Ω
      ┃
      †━━━o.o   †   ▟█▙   †   ▟█▙   †   Viking  ✓  †    †    †   ▟█▙   †   ▟█▙   †

`o.o` is the mole, `▟█▙` is a stone, and `[ ]` marks the end of your tunnel. The arrows on a
misplaced find point toward its own layer. There are eight levels, and from the fourth the mole may
have crossed its own tunnel.

## Running it
It needs a UTF-8 terminal of 80 by 24. While the terminal is too small for the trench, the game
waits, and you can only quit or suspend it. Caps Lock makes no difference to the keys.

    stet build -o tmp/mole
    tmp/mole                       # Goes on from where you last were.
    tmp/mole --level 8             # Goes on from where you last were at that level.
    tmp/mole --level 8 --seed 5    # A level and a seed always give the same trench.
    tmp/mole --notebook FILE       # Keeps the notebook there, and not in ~/.mole-notebook.

`--level` alone picks a random trench only at a level that you've never been in, and `--seed` alone
means level 1. If the options or Enter lead to the trench that you were last in at its level, your tunnel
is as you left it. Any other starts with no pieces, and becomes your place at its level.

| Key | What it does |
|-|-|
| Arrows, or `w` `a` `s` `d` | Lays a piece. Going straight back lifts the last one |
| Backspace or `u` | Lifts the last piece |
| `c` | Lifts them all |
| Space | Undoes the tunnel again in the second view, a piece at a time |
| `h` | Shows one more step of the way that the mole really went, and costs stars |
| Enter | Goes on, once the trench is solved |
| `n` | Gives you another trench of the same level |
| `z` | Takes back your latest `c`, `n` or `h` |
| Tab | Opens and closes the notebook's page, where `1` to `8` go to that level |
| `q` | Quits |

`z` goes back one step only. The chance is over once you lay or lift a piece, go on with Enter, choose
a level on the page or stop the game.

A terminal sends an arrow as Esc, then `[` or `O`, and a letter, and on a slow connection those may
arrive apart. So after Esc and then `[` or `O`, however long the pauses, the game ignores the next
character, along with any numbers before it. A split arrow, Home or function key then does nothing.
The limit is that the game can't tell that from typing: if you press Esc and then `[`, `O` or `o`
yourself, or one of those with Alt, your next character is lost. Any other key works a moment after Esc.

## The notebook
A solved tunnel earns three stars if no shorter one solves the trench, or else two. It earns only one
if you've ever taken a hint in that trench, even one that you took back. The notebook keeps each
trench's most stars and its paw prints, and the trench and tunnel that you left at each level.

Each change is on the disk before the screen shows it. If a save fails, you can play on, and the
screen says "Not saved" until one works. The game exits with status 1, and leaves the file alone, if
the notebook can't be read or made, is damaged, isn't a notebook or is in use by another game.
A version from before `z` may call a notebook damaged once this one has saved it.

If something else changes the file during a game, by copying or moving another over it or even by
emptying it, the game leaves it alone. The screen says "Not saved" from your next change, and saving
goes on once the last saved notebook is back.

The limit is that the game looks at the file just before each save, so a copy made in the very instant
of a save can still be written over. And after a save that failed partway, the game takes the file for
its own as long as it opens as the notebook from before that save, or as the one that it was writing.

On leaving, by `q`, Ctrl-C, a closed terminal or a signal such as SIGTERM, the game looks at the file
once more, even if you've changed nothing. It makes a removed file again, unless that was behind a link.
If the file still doesn't have your notebook, standard error says that it wasn't saved, and the exit
status is as usual. A kill (SIGKILL) or a power cut can't do any of that.

## What's proved
The wall:
- A step goes to the neighboring square in its direction, if that's inside the wall and holds a
  find. It moves that find to the square that was left, and changes no other square.
- Undoing a tunnel, or the first part of one, never adds or loses a find, and never moves a stone.
- A layer counts as restored exactly when it has all of its own finds and no others, and a wall is
  in order exactly when every layer is restored.

The trenches:
- Every trench was made by a journey of such steps from a wall that was in order, and doesn't start
  out solved. Journeys are drawn at random, and each is checked for this at run time before it's used.
- A trench has the depth and the length that are planned for its level. On levels 1 to 3, the mole
  never comes back to a square that it has been in.
- The trail that hints are taken from is the mole's journey backward. It restores the layers, within
  the limit.

The game:
- A move straight back lifts the last piece. Any other lays one, unless a stone, the edge or the
  limit is in the way, and then it leaves the tunnel alone and records that reason. This holds in a
  solved trench too, though the screen then says only that it's solved.
- Lifting takes up just the last piece, and clearing takes them all. Laying, lifting and clearing
  end a replay, and keep the trench and the hints.
- A tunnel is accepted exactly when it's within the limit and restores every layer. Whatever you've
  done before, you can clear your tunnel, lay any such one a piece at a time, and go on.
- Going on from an accepted tunnel starts the next level with the same seed, or after the last level,
  another trench, however many pieces are left over. From any other tunnel it changes nothing.
- The trench is always the one that the game's level and seed give. Asking for another keeps the
  level, and takes the next seed that gives a different wall.
- The wall that's worked out for the second view is the muddled one with your tunnel undone, or in a
  replay, with the pieces so far undone. Each beat of a replay undoes one more.
- A hint adds one paw print, until there's one for each of the mole's steps. It leaves your tunnel and
  the stars that you've already earned alone. A replay changes only the second view.
- None of these actions panics, and nor does making a trench.

Taking back:
- Taking back your latest clear, new trench or hint gives exactly the trench, the tunnel and the paw
  prints that you had before it. It ends a replay, and leaves nothing more to take back.
- Doing one of those three and taking it straight back changes no trench's stars.
- With nothing to take back, it changes nothing.
- The chance to take back ends when you lay or lift a piece, go on or choose a level, and a new game
  starts without one. It outlasts a refused move, a replay, a look at the page, and a clear, a lift or
  a hint that has nothing to do.
- A hint that's taken back still costs stars. Taking back a clear or a new trench costs none.

The notebook, while a game is running:
- After each action, the trench that you're in has the larger of the stars that it had and those that
  your tunnel earns. No other trench's stars change, and no trench loses a paw print, except the one
  that you take back.
- A tunnel earns three stars only if you've taken no hint there, and no shorter tunnel at all solves
  the trench. The fewest pieces that are worked out for the message are the true fewest, and are
  given exactly while your solved tunnel has more.
- It keeps one seed and one tunnel for each level, and always has those that you're playing. An action
  changes them only for the level that you end up in.
- Choosing a level on the page gives the seed and tunnel that are kept for it, or your present seed if
  you've never been there.
- Going on to the trench that's kept for the next level gives the tunnel that's kept for it. Going on
  to any other, or asking for another, starts with no pieces. So going on with a different seed
  replaces any tunnel that you'd left at the next level, and that can't be taken back.
- A game starts at the level and seed that its options name. With no seed, it takes the one that's kept
  for that level, if any. It has the kept tunnel if that's the kept trench, and otherwise no pieces, and
  the other levels keep theirs. Reading the options is only tested.
- Opening or closing the page ends a replay, and changes nothing else.

The screen:
- While the terminal is too small for the trench, nothing in the game changes, whatever you press and
  however long you wait. Finding out the terminal's size is only tested.

Apart from that, the proofs stop at the game's state, in app.stet, and say nothing of the keys, the
screen or the file. It isn't proved that making a trench, finding a different one or searching for the
shortest tunnel always finishes.

## What's only tested
- That each key does its action, and that the screen shows the result: both views, each layer's ✓,
  the pieces, the hints, the stars, the page and its totals, and whether it's solved or a piece was
  refused. Generated games compare these with a plain model after every action. Each capital is
  compared with its small letter.
- That an arrow never acts as a letter, wherever it's split, and that keys still work after Esc.
- That the notebook opens again with all that was shown, unless the screen said "Not saved". On a
  simulated machine, games are stopped in each way, and saves meet a kill, a power cut or a failing
  disk at each step. That includes what `z` put back, and that a hint was taken back.
- That a notebook from before `z` opens with all that's in it, and survives a power cut during its
  first save.
- That what another program puts in the file is left alone, in generated mixes of saves, failed saves,
  copies, moves and removals. That each way of leaving makes a removed file again, or warns of a
  changed one.
- That a damaged file, another kind of file and a notebook that's in use are refused, even if several
  games start at once.
- That keys aren't kept for later while the terminal is too small, and that the game and a replay go
  on once there's room.
- Where each piece, bracket and arrow is drawn, the colors, and the other messages, including the
  warning that a mole may have crossed its tunnel. With 16 colors or more, each layer has earth of
  its own color, and no find, stone or piece has the color of what's behind it.
- That making a trench finishes, with the level's number of stones and enough clues, and that the
  mole never turns straight back, so that following the hints lays every piece.
- The options, the pace of a replay, the message on a small terminal, quitting and putting the
  terminal back.

## The code
| In src/ | What it has |
|-|-|
| wall.stet, route.stet | The wall, the mole's step, and following and retracing a route |
| trench.stet, levels.stet | A puzzle, and how one is made up for each level |
| attempt.stet | The player's tunnel, and when it's accepted |
| shortest.stet | The search for a shortest tunnel |
| notebook.stet | Each trench's stars and hints, and each level's bookmark |
| notebook_format.stet, notebook_file.stet | The notebook as bytes, and locking and saving its file |
| own_contents.stet | Telling what the game has put in that file from what another program has |
| app.stet | The state of a game: its level, replay, page, notebook and what `z` would put back |
| app_claims.stet | Claims about several actions in a row. The game never calls it |
| split_keys.stet | Ignoring the rest of a key that arrives in parts |
| keys.stet | What each key does |
| picture.stet, view.stet | The picture of a wall, and the screen around it |
| play.stet | The order of keys, beats and drawing in each pass |
| main.stet | The options, the terminal, and when the notebook is saved |

src/model.tests is the plain model, and src/sessions.tests runs whole games on a simulated machine.
On the built program, test/every_level.stet plays all eight levels, and test/full_notebook.stet plays with
10,000 solved trenches and is killed. saved/ records the notebook's layout, for `stet accept`.
