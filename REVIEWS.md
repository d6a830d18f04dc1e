# Reviews

## 2027-01-06, after `z` was added (e449216)
Two bugs, both in a notebook file that's changed while a game is running. I found none in the
puzzle, the stars or `z`.

### What I tried
Apart from the search's timing, this was all on the built program, in a pseudo-terminal.
- About 2,800 random keys, with capitals, resizes, signals and restarts among them. After each, the
  screen agreed with a model of my own on both walls, the pieces, the number of paw prints, the
  stars, the fewest pieces and the page.
- 20,000 seeds at each level. Every trench was made, and the slowest search for a shortest tunnel
  took 29 ms. 3,000 keys sent at once took 5 seconds, and ended in the right trench.
- A notebook cut short at each byte, changed at each byte, or doubled. Each was refused and left alone.
- A notebook that's reached by a link, is in use, or is removed, renamed, emptied or replaced during
  a game. Saves that fail and then work. Odd paths, options and home folders.
- Ctrl-Z between `c` and `z`, a closed terminal, pipes, terminals from 0 by 0 to 1000 by 300, pasted
  text, the mouse, and other ways that terminals send keys.

I didn't try a read-only notebook or a power cut, which the project's tests simulate.

### Bugs, worst first
**1. A notebook that's copied over the one in use is destroyed, with no warning.** This is what
restoring a backup, or bringing a notebook from another computer, does while a game is still open.
- Input: run `mole --notebook b --level 8 --seed 1`, press `wwwdssdwwasawdwdsddw` for ★★★, and quit.
  Run `mole --notebook a --level 1 --seed 1`. In another terminal, run `cp b a`. In the game, press
  `a` and `q`. Run `mole --notebook a`, and press Tab.
- Right answer: the game says "Not saved" after `a`, and the page then gives level 8 one trench
  solved and 3 stars. NOTES.md says, "If a file with anything but the last saved notebook takes its
  name, that's left alone, and the screen says 'Not saved'." With `mv b a`, that's what happens.
- What it did: no warning, and the page gives level 8 "0 solved" and "0 stars". The copied notebook
  was overwritten. So is a file that's no notebook at all, such as "hello" written to that name.

**2. Quitting loses the stars with no warning, if the file was replaced or removed since the last
change.** This is the smaller one, since someone did take the file away.
- Input: make `b` as above. Run `mole --notebook a --level 1 --seed 1`, and press `awdw` for ★★★. In
  another terminal, run `mv b a`, or else `rm a`. Press `q`, and run `mole --notebook a`.
- Right answer: by rule 10, the notebook opens again with the ★★★, unless the game said "Not saved".
  So after `mv` it should say that, and after `rm` it should say that or make the file again. It does
  just so if Enter is pressed before `q`.
- What it did: status 0, with nothing on the screen or on standard error, and level 1's stars were
  gone. If the file is emptied instead, it quits as quietly, and the next game won't start.

### For the owner to decide
These are as README.md or NOTES.md describes them, but could hurt a player.
- **A slip onto `h` costs stars for good, even after `z`.** On level 1, seed 1, `hz` and `awdw` give
  ★☆☆ for a shortest tunnel, and the trench's screen has no paw print to explain it. The ticket asks
  for the game "back as it was". This is the open question in NOTES.md.
- **Enter throws away the tunnel that you left at the next level, and `z` can't bring it back.** On
  level 2, seed 1, press `dss`, Tab, `1`, `awdw`, Enter and `z`. It's level 2, seed 1 again, with
  "Pieces 0/7". Starting with `--level 2` loses that tunnel too, and its seed.
- **One more piece after a slip onto `n` ends the chance.** On level 1, seed 1, `awn`, `a` and `z`
  leave you in seed 2, and the old tunnel is gone. A quick typist will often have pressed that key
  before seeing the slip. The ticket asks for this.
