# Notes

## Open questions about the spec
None.

## Rules that must always hold
1. Undoing a tunnel never adds or loses a find, and never moves a stone.
2. Every trench was made by a legal journey: one square at a time, inside the wall and around the
   stones, with each find kicked into the square that the mole had just left.
3. Every trench can be solved within its length limit, and none is solved before I start.
4. Any tunnel within the limit that restores all the layers is accepted, even if it isn't the way
   that the mole went. No other tunnel is.
5. The second view always shows what undoing my tunnel does, however I've laid and lifted pieces.
6. Nothing in my game changes while the terminal is too small to show it.
7. Caps Lock makes no difference to what a key does.
8. On any color terminal, no two layers have the same earth, and no find, stone or piece is
   invisible.
9. A trench has exactly the most stars that I've earned there. None is ever lost, and three always
   means a shortest tunnel, found before any hint there.
10. However the game is stopped, my notebook opens again with all that the screen had shown, unless
    the screen or standard error said that it wasn't saved. A game that's killed can't notice what
    something else has done to the file since its last save.
11. `z` gives back exactly the trench and the tunnel that `c` or `n` took away.
12. With nothing to take back, `z` changes nothing.
13. The game never writes over what something else has put in my notebook's file, within the limit
    that README.md gives.
14. Coming back to the trench that I was last in at a level, by Enter, an option or the page, gives my
    tunnel as I left it, solved or not.
15. An arrow that arrives in parts never acts as a letter, within the limit that README.md gives.

## Other rules
- The mole's own square is always empty. It began in a hollow in the top layer, and it's asleep in
  the square where it stopped. So a tunnel is laid backward from the mole.
- A journey or a tunnel may cross itself.
- A trench may have a solution that's much shorter than its limit.
- A tunnel needn't use all of its pieces, or end where the mole went in. That place isn't shown.
- Finds from the same layer are alike, so a find may return to any square of its layer.
- A layer gets its ✓ when it has all of its own finds and no others.
- A solved tunnel can still be changed, and Enter only goes on while it's solved.
- Enter keeps the seed for the next level. `n`, or Enter after the last level, takes the next seed
  that gives a different wall. After the largest seed comes 0.
- A solved trench says only that it's solved, and not why a move was refused.
- Hints never change the tunnel. Their paw prints stay with their trench for good, unless `z` takes
  one back.
- `z` takes back my latest `c`, `n` or `h`, and only that one. A `c` with no pieces to lift, or an `h`
  with no paw print left to show, doesn't count. After `n`, the trench that I left is my place at its
  level again. After `h`, the next `h` shows the same paw print.
- A hint that `z` takes back still costs stars, since its paw print has been seen.
- `z` ends a replay if it takes something back. The message is then as it was before the key that's
  taken back, so it says that a move was refused only if it did then.
- The chance to take back is over once I lay or lift a piece, go on with Enter, choose a level on the
  page (even the present one) or stop the game. It outlasts a refused move, a replay, a look at the
  page, Ctrl-Z, and any key that does nothing, such as Backspace with no pieces.
- Any key that lays or lifts pieces ends a replay, even if its move is refused. So do Space and
  opening the page.
- If the terminal is too small for the trench, it asks for a larger one, and the game waits. `q`,
  Ctrl-C and Ctrl-Z work. Every other key does nothing and isn't kept for later, even one that's
  typed right behind the Enter that led to a deeper trench. A replay stands still, and goes on from
  the same piece, a whole beat after there's room.
- Ctrl-H is Backspace, and never a hint.
- A trench is a level and a seed, so two seeds that give the same wall have their own stars and paw
  prints.
- A solved tunnel earns one star if I've ever taken a hint in that trench, even one that I took back,
  or else three if no shorter tunnel solves it, or else two. While it's longer than it need be, the
  message gives the fewest pieces, hint or no hint.
- On the page, only `1` to `8`, Tab, `q`, Ctrl-C and Ctrl-Z work. Off it, digits do nothing. The page
  needs the same terminal as the trench that I'm in.
- A digit goes to the trench that I was last in at that level, with my tunnel, or to my present seed
  if I've never been there.
- Apart from rule 14, a trench that Enter, `n`, `--level` or `--seed` chooses starts with no pieces.
  It takes the place of the one that I was last in at its level, even if the terminal is too small to
  show it yet. A game that can't use the terminal at all changes nobody's place.
- With neither `--level` nor `--seed`, the game opens where I last was. A replay, an open page and a
  refused move aren't kept.
- The game doesn't start, and leaves the file alone, if the notebook can't be read or made, is
  damaged, isn't a notebook or is in use, or if there's no home folder and no `--notebook`. An empty
  file isn't a notebook. A missing folder isn't made.
- A notebook from an earlier release opens with all that's in it.
- A notebook that I may read but not write opens, and says "Not saved" once it has changed.
- "Not saved" shows on every screen, and the save is tried again at each key, each second and on
  leaving. If that last try fails too, standard error says so, and the exit status is as usual.
- If the file is removed during a game, the next save makes it again, and so does leaving. Behind a
  link it isn't made again, and the game says "Not saved".
- The last saved notebook counts as back whether it's moved or copied there, and whichever release
  wrote it. A copy that was taken halfway through a save doesn't count.
