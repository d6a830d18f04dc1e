# Where the Mole Went

This is a puzzle for the terminal. At a dig, older things should lie deeper, but a mole has been
through the trench. Each time it entered a square, it kicked that square's find back into the one it
had just left. You lay its tunnel backward, from where it sleeps and around the stones, until every
find is back in its own layer. You have as many pieces as the mole took steps, and any tunnel that
works will do.

## Your first trench
You need `stet`, and a UTF-8 terminal of 80 by 24. In this folder, build the game and start it:

    stet build -o tmp/mole
    tmp/mole --notebook tmp/practice --level 1 --seed 1

A level and a seed always give the same trench. Press `a` to lay a piece to the left, and then `w` to
lay one upward. The screen now shows this, with the lines between the layers left out here:

    Where the Mole Went                                    ☆☆☆  Level 1 of 8, seed 1

    As it was found                              With your tunnel undone
      ☼   ↓Ω↓   ☼    ☼    ☼    ☼    ☼   Modern  ✗  ☼   ↓Ω↓   ☼    ☼    ☼    ☼    ☼

    [↓†↓]  Ω    Ω    Ω    Ω    Ω    Ω   Tudor   ✗ o.o   Ω    Ω    Ω    Ω    Ω    Ω
      ┃
      †━━━o.o   †   ▟█▙   †   ▟█▙   †   Viking  ✓  †    †    †   ▟█▙   †   ▟█▙   †

    Pieces 2/4    ← ↑ · ·

The first view is the muddled wall with your tunnel in it. `o.o` is the mole, `▟█▙` is a stone, and
`[ ]` marks the end of your tunnel. The arrows on a misplaced find point toward its own layer. The
second view shows what undoing your tunnel does. It has put the Viking sword (`†`) back, so that layer
has its ✓, but a Tudor horseshoe (`Ω`) is still too high.

Press `d` to go right, and `w` to go up. The screen says "Solved! Every find is back in its own layer."
and shows ★★★. Press Enter for level 2, or `q` to quit. The game is kept in tmp/practice, so remove
that file to try the example again.

## Playing
There are eight levels, and from the fourth the mole may have crossed its own tunnel.

| Key | What it does |
|-|-|
| Arrows, or `w` `a` `s` `d` | Lays a piece. Going straight back lifts the last one |
| Backspace or `u` | Lifts the last piece |
| `c` | Lifts them all |
| Space | Replays the undoing of your tunnel in the second view, a piece at a time |
| `h` | Gives a hint, which is a paw print for one more step of the way that the mole really went |
| Enter | Goes on, once the trench is solved |
| `n` | Gives you another trench of the same level |
| `z` | Takes back your latest `c`, `n` or `h` |
| Tab | Opens and closes the notebook's page, where `1` to `8` go to that level's bookmark |
| `q` | Quits |

Caps Lock makes no difference. While the terminal is too small for the trench, the game waits, and you
can only quit or suspend it.

A solved tunnel earns three stars if no shorter one solves the trench, or else two. It earns only one
if you've ever taken a hint in that trench, even one that you took back.

`z` goes back one step only. The chance is over once you lay or lift a piece, go on with Enter, choose
a level on the page or stop the game.

## The notebook
The game saves itself in a notebook, which keeps each trench's most stars and its paw prints. It also
keeps a *bookmark* at each level, which is the trench that you were last in there and the tunnel that
you left in it.

    tmp/mole                       # Goes on from where you last were.
    tmp/mole --level 8             # Goes to that level's bookmark, or to a random trench if it has none.
    tmp/mole --level 8 --seed 5    # Goes to that very trench. --seed alone means level 1.
    tmp/mole --notebook FILE       # Keeps the notebook there, and not in ~/.mole-notebook.

If the options or Enter lead to a level's bookmark, your tunnel is as you left it. Any other trench
starts with no pieces and becomes the bookmark, so the tunnel that you'd left at that level is lost.

The game exits with status 1, and leaves the file alone, if the notebook can't be read or made, is
damaged, isn't a notebook or is in use by another game. A notebook from the first release, which had no
`z`, opens with all that's in it. But the first release may call a notebook damaged once this one has
saved it.

## When something goes wrong
**A save fails.** Each change is on the disk before the screen shows it. If a save fails, you can play
on, and the screen says "Not saved" until one works.

**Something else changes the notebook during a game.** The game leaves the file alone, whether another
was copied or moved over it or it was just emptied. The screen says "Not saved" from your next change,
and saving goes on once the last saved notebook is back. There are two limits. The game looks at the
file just before each save, so a copy made in the very instant of a save can still be written over. And
after a save that failed partway, the game takes the file for its own as long as it opens as the
notebook from before that save, or as the one that it was writing.

**The notebook is gone or changed when you leave.** On leaving, by `q`, Ctrl-C, a closed terminal or a
signal such as SIGTERM, the game looks at the file once more, even if you've changed nothing. It makes
a removed file again, unless that was behind a link. If the file still doesn't have your notebook,
standard error says that it wasn't saved, and the exit status is as usual. After a kill (SIGKILL) or a
power cut, the game can't do any of that.

**A key arrives in parts.** A terminal sends an arrow as Esc, then `[` or `O`, and a letter, and on a
slow connection those may arrive apart. So after Esc and then `[` or `O`, however long the pauses, the
game ignores the next character, along with any numbers before it. A split arrow, Home or function key
then does nothing. The limit is that the game can't tell that from typing. If you press Esc and then
`[`, `O` or `o` yourself, or one of those with Alt, your next character is lost. Any other key works a
moment after Esc.

## What's proved
The compiler proves these for every trench and every order of actions.

- **Finds.** The mole's step swaps it with a neighboring find, and changes nothing else. Undoing any
  part of a tunnel never adds or loses a find, and never moves a stone.
- **Trenches.** Each was made by a legal journey from a wall that was in order, and doesn't start out
  solved. Journeys are drawn at random, so that's checked each time one is used. A trench has its
  level's depth and length, and the trail that hints are taken from solves it. On levels 1 to 3, the
  mole never crosses its own tunnel.
- **Pieces.** A move straight back lifts the last piece. Any other lays one, unless a stone, the edge or
  the limit is in the way. Lifting takes up one piece, and clearing takes them all. The wall that's
  worked out for the second view has your tunnel undone, or in a replay, one more piece at each beat.
- **Winning.** A tunnel is accepted exactly when it's within the limit and gives every layer all of its
  own finds and no others. Whatever you've done before, you can clear your tunnel, lay any such one and
  go on. No other tunnel lets you go on.
- **Stars.** Each trench has exactly the most stars that you've earned there. Three means that you'd
  taken no hint and that no shorter tunnel solves it. The fewest pieces that are worked out for the
  message are the true fewest.
- **Hints and taking back.** A hint adds one paw print, while any are left, and only taking it back
  removes it. Taking back gives exactly the trench, the tunnel and the paw prints that you had, and never
  makes a hint free. The chance ends when "Playing" says that it does, and without one nothing changes.
- **Bookmarks.** A game starts where "The notebook" says that it does. Going on keeps the seed for the
  next level, asking for another trench takes the next seed with a different wall, and choosing a level
  goes to its bookmark. Arriving at a bookmark gives its tunnel, and arriving anywhere else gives no
  pieces. No action changes the bookmark of a level that you don't end up in.
- **A small terminal.** While it's too small for the trench, nothing in the game changes.
- **Panics.** None of these actions panics, and nor does making a trench.

The proofs are about the game's state in memory. They don't cover reading the options, the keys or the
terminal's size, or what reaches the screen or the file. It isn't proved that making a trench, finding a
different one or searching for the shortest tunnel always finishes. `stet prove --list-claims` prints
every claim in full.

## What's only tested
- **Keys and the screen.** Generated games compare the screen with a plain model after every action.
  Other tests cover the options, Caps Lock, keys that are split at any point, the messages, the pace of
  a replay, waiting for a larger terminal, quitting and putting the terminal back.
- **The picture.** Each piece, bracket and arrow is drawn where it belongs. With 16 colors or more, each
  layer has earth of its own color, and no find, stone or piece has the color of what's behind it.
- **Saving.** The notebook opens again with all that was shown, unless the game said that it wasn't
  saved. On a simulated machine, games are stopped in each way, and saves meet a kill, a power cut or a
  failing disk at each step. The first release's notebook opens, and survives a power cut during its
  first save.
- **Other programs.** What one puts in the file is left alone, in generated mixes of saves, failures,
  copies, moves and removals. Each way of leaving makes a removed file again, or warns of a changed one.
  A file that's damaged, isn't a notebook or is in use is refused, even if several games start at once.
- **Making a trench.** It finishes, with the level's number of stones and enough clues. The mole never
  turns straight back, so following the hints lays every piece.

## The code
Run `stet prove --thorough` and then `stet test --thorough --scripts` to check it. NOTES.md has the
rules that must always hold, and the smaller ones that this page leaves out.

| In src/ | What it has |
|-|-|
| wall.stet, route.stet | The wall, the mole's step, and following and retracing a route |
| trench.stet, levels.stet | A puzzle, and how one is made up for each level |
| attempt.stet | The player's tunnel, and when it's accepted |
| shortest.stet | The search for a shortest tunnel |
| notebook.stet | Each trench's stars and hints, and each level's bookmark |
| notebook_format.stet, notebook_file.stet | The notebook as bytes, and locking and saving its file |
| own_contents.stet | Telling what the game has put in that file from what another program has |
| app.stet | The state of a game, the trench that it starts in, and the player's actions |
| app_claims.stet | Claims about several actions in a row. The game never calls it |
| keys.stet, split_keys.stet | What each key does, and ignoring the rest of one that arrives in parts |
| picture.stet, view.stet | The picture of a wall, and the screen around it |
| play.stet | The order of keys, beats and drawing in each pass |
| main.stet | The options, the terminal, and when the notebook is saved |

A module's tests are beside it, in a .tests file of the same name. A feature that spans modules has a
file of its own name: going_on, replay, hints, stars, take_back, page and small_terminal. model.tests
is the plain model, model_comparison.tests plays the game against it, and sessions.tests runs whole
games on a simulated machine. The helpers that they share are in src/helpers/, and every test writes a
route as the keys that lay it.

On the built program, test/every_level.stet plays all eight levels, and test/full_notebook.stet plays
with 10,000 solved trenches and is killed. saved/ records the notebook's layout, for `stet accept`.
