# Notes

## Rules that must always hold
1. Undoing a tunnel never adds or loses a find, and never moves a stone.
2. Every trench was made by a legal journey: one square at a time, inside the wall and around the
   stones, with each find kicked into the square that the mole had just left.
3. Every trench can be solved within its length limit, and none is solved before I start.
4. Any tunnel within the limit that restores all the layers is accepted, even if it isn't the way
   that the mole went. No other tunnel is.
5. The second view always shows what undoing my tunnel does, however I've laid and lifted pieces.
6. Nothing in my game changes while the terminal is too small to show it.
7. Caps Lock makes no difference to what a key does.
8. On any color terminal, no two layers have the same earth, and no find, stone or piece is
   invisible.
9. A trench has exactly the most stars that I've earned there. None is ever lost, and three always
   means a shortest tunnel, found before any hint there.
10. However the game is stopped, my notebook opens again with all that the screen had shown, unless
    the screen or standard error said that it wasn't saved. A game that's killed can't notice what
    something else has done to the file since its last save.
11. `z` gives back exactly the trench and the tunnel that `c` or `n` took away. With nothing to take
    back, it changes nothing.
12. The game never writes over what something else has put in my notebook's file, within the limit
    that README.md gives.
13. Coming back to the trench that I was last in at a level, by Enter, an option or the page, gives my
    tunnel as I left it, solved or not.
14. An arrow that arrives in parts never acts as a letter, within the limit that README.md gives.

## Other rules
These are the ones that neither SPEC.md nor README.md gives.

- **The mole.** Its own square is always empty. It began in a hollow in the top layer, which isn't
  shown.
- **Tunnels.** A tunnel may cross itself. It needn't end where the mole went in, and may be much
  shorter than the limit.
- **Layers.** Finds from the same layer are alike, so a find may return to any square of its layer. A
  layer gets its ✓ when it has all of its own finds and no others.
- **A solved tunnel** can still be changed. The message says only that it's solved, and not why a move
  was refused. While it's longer than it need be, the message also gives the fewest pieces, hint or no
  hint.
- **Seeds.** Enter keeps the seed for the next level. `n`, or Enter after the last level, takes the
  next seed that gives a different wall, and after the largest comes 0. Two seeds that give the same
  wall are two trenches, with their own stars and paw prints.
- **Hints** never change the tunnel. Their paw prints stay with their trench for good, unless `z` takes
  one back, and then the next `h` shows it again.
- **Taking back.** A `c` with no pieces to lift, or an `h` with no paw print left to show, isn't one
  that `z` takes back. The chance outlasts those, a refused move, a replay, a look at the page, Ctrl-Z
  and any other key that does nothing, but not choosing the present level on the page. Taking back puts
  the level's bookmark and the message as they were before that key.
- **Bookmarks.** A digit for a level with no bookmark uses my present seed. A trench becomes its
  level's bookmark even if the terminal is too small to show it yet, but a game that can't use the
  terminal at all moves no bookmark. A replay, an open page and a refused move aren't kept for the next
  game.
- **A replay** ends at any key that lays or lifts pieces, even if its move is refused. It also ends at
  Space, on opening the page, and when `z` takes something back.
- **The page** needs the same terminal as the trench that I'm in. On it, only `1` to `8`, Tab, `q`,
  Ctrl-C and Ctrl-Z work. Off it, digits do nothing.
- **A terminal that's too small** is asked to be larger. No key is kept for later, even one that's
  typed right behind the Enter that led to a deeper trench. A replay stands still, and goes on from the
  same piece, a whole beat after there's room.
- **Ctrl-H** is Backspace, and never a hint.
- **Opening the notebook.** The game doesn't start if there's no home folder and no `--notebook`. An
  empty file isn't a notebook, and a missing folder isn't made. A notebook that I may read but not write
  opens, and says "Not saved" once it has changed.
- **"Not saved"** shows on every screen, and the save is tried again at each key, each second and on
  leaving.
- **A file that's removed or replaced during a game.** The next save makes a removed file again, unless
  it was behind a link, and then the game says "Not saved". The last saved notebook counts as back
  whether it's moved or copied there, and whichever release wrote it. A copy that was taken halfway
  through a save doesn't count.
