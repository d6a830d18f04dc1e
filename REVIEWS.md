# Reviews

## 2027-01-06, after `z` was added (e449216)
Two bugs, both in a notebook file that's changed while a game is running. I found none in the
puzzle, the stars or `z`.

### What I tried
Apart from the search's timing, this was all on the built program, in a pseudo-terminal.
- About 2,800 random keys, with capitals, resizes, signals and restarts among them. After each, the
  screen agreed with a model of my own on both walls, the pieces, the number of paw prints, the
  stars, the fewest pieces and the page.
- 20,000 seeds at each level. Every trench was made, and the slowest search for a shortest tunnel
  took 29 ms. 3,000 keys sent at once took 5 seconds, and ended in the right trench.
- A notebook cut short at each byte, changed at each byte, or doubled. Each was refused and left alone.
- A notebook that's reached by a link, is in use, or is removed, renamed, emptied or replaced during
  a game. Saves that fail and then work. Odd paths, options and home folders.
- Ctrl-Z between `c` and `z`, a closed terminal, pipes, terminals from 0 by 0 to 1000 by 300, pasted
  text, the mouse, and other ways that terminals send keys.

I didn't try a read-only notebook or a power cut, which the project's tests simulate.

### Bugs, worst first
**1. A notebook that's copied over the one in use is destroyed, with no warning.** This is what
restoring a backup, or bringing a notebook from another computer, does while a game is still open.
- Input: run `mole --notebook b --level 8 --seed 1`, press `wwwdssdwwasawdwdsddw` for ★★★, and quit.
  Run `mole --notebook a --level 1 --seed 1`. In another terminal, run `cp b a`. In the game, press
  `a` and `q`. Run `mole --notebook a`, and press Tab.
- Right answer: the game says "Not saved" after `a`, and the page then gives level 8 one trench
  solved and 3 stars. NOTES.md says, "If a file with anything but the last saved notebook takes its
  name, that's left alone, and the screen says 'Not saved'." With `mv b a`, that's what happens.
- What it did: no warning, and the page gives level 8 "0 solved" and "0 stars". The copied notebook
  was overwritten. So is a file that's no notebook at all, such as "hello" written to that name.

**2. Quitting loses the stars with no warning, if the file was replaced or removed since the last
change.** This is the smaller one, since someone did take the file away.
- Input: make `b` as above. Run `mole --notebook a --level 1 --seed 1`, and press `awdw` for ★★★. In
  another terminal, run `mv b a`, or else `rm a`. Press `q`, and run `mole --notebook a`.
- Right answer: by rule 10, the notebook opens again with the ★★★, unless the game said "Not saved".
  So after `mv` it should say that, and after `rm` it should say that or make the file again. It does
  just so if Enter is pressed before `q`.
- What it did: status 0, with nothing on the screen or on standard error, and level 1's stars were
  gone. If the file is emptied instead, it quits as quietly, and the next game won't start.

### For the owner to decide
These are as README.md or NOTES.md describes them, but could hurt a player.
- **A slip onto `h` costs stars for good, even after `z`.** On level 1, seed 1, `hz` and `awdw` give
  ★☆☆ for a shortest tunnel, and the trench's screen has no paw print to explain it. The ticket asks
  for the game "back as it was". This is the open question in NOTES.md.
- **Enter throws away the tunnel that you left at the next level, and `z` can't bring it back.** On
  level 2, seed 1, press `dss`, Tab, `1`, `awdw`, Enter and `z`. It's level 2, seed 1 again, with
  "Pieces 0/7". Starting with `--level 2` loses that tunnel too, and its seed.
- **One more piece after a slip onto `n` ends the chance.** On level 1, seed 1, `awn`, `a` and `z`
  leave you in seed 2, and the old tunnel is gone. A quick typist will often have pressed that key
  before seeing the slip. The ticket asks for this.

## 2027-01-06, a second look at the same code (4127a55)
I found no new bug. The code hasn't changed since the review above, so its two bugs are still open.

### What I tried
I looked where that review didn't. Apart from the search's timing, this was all on the built program.
- A kill, a disk error or a full disk at each write, sync and resize of a game's first saves, and a
  limit on the file's size. The notebook always opened again with all that had been shown, unless the
  screen said "Not saved".
- Five signals, `q`, Ctrl-C, Ctrl-Z and a closed terminal, in the middle of a save on a slow disk.
- Notebooks that grow past 4,096 and 8,192 bytes in play, and kills while saving ones that are an
  exact number of disk blocks, as a half-saved file is.
- A read-only notebook that's then made writable, a read-only folder, a home folder that's a link, a
  notebook that's moved and linked to during play, and a second game on a copy that took its name.
- The release from before `z`, built from b1ed2e1. Its notebook opens, its lock keeps this one out,
  and 24 trenches and their paw prints are the same in both.
- In a real shell: Ctrl-Z during a replay, and then a second game, a resize, `bg`, `fg` or `kill`.
- Over 40 keys that should do nothing, such as function keys and Alt, 6,000 arrows sent at once, and
  ten settings of TERM.
- With 100,000 solved trenches, starting and each key took under 60 ms. On levels 7 and 8, seeds
  20,000 to 99,999 each took at most 37 ms to make and search.

I didn't try a real power cut or a network disk. I read the color codes, but saw no real display.

### For the owner to decide
Each of these could be what you want, but could hurt a player.
- **On a short terminal, one digit shuts you out of the levels that fit, and the way back loses your
  tunnel.** At 80 by 18, on level 1, seed 1, press `aw`, Tab and `8`. It asks for 80 by 24, and Tab and
  `1` do nothing, as you asked. But after `q`, the next game opens on the same message. If the terminal
  can't grow, only an option gets you out, and `--level 1` gives a new seed and "Pieces 0/4".
- **Running the same command again throws away your tunnel, even unseen.** Run
  `mole --level 8 --seed 1`, press `wwwdssdw`, and quit. Run it again at 60 by 10, where it only asks
  for a larger terminal, and quit. With no options at 80 by 24, it's now "Pieces 0/24". NOTES.md says
  so, but rule 6 says that nothing changes while the terminal is too small.
- **A notebook behind a link isn't made again if it's removed.** With `a` a link to the notebook
  `real`, run `mole --notebook a --level 1 --seed 1`, and `rm real` in another terminal. `awdw` gives
  ★★★ and "Not saved", which stays, and the stars are lost on quitting, with a warning. The next game
  won't start: "a can't be read: no such file or folder". NOTES.md says that a removed file is made
  again, and has no exception for links. Refusing may be right, as when the link is to an absent disk.
- **The release from before `z` calls a good notebook "damaged".** README.md says that it may. It took
  only one more piece laid in this release, in a notebook with paw prints, and no `z`. A player who
  shares a notebook between two computers could believe that, and delete it.
- **An arrow that's split on a slow connection acts as a letter.** On level 8, seed 1, press `wwwdssd`.
  Send Esc, and 100 ms later `[C`, which together are Right. It's taken as `C`, and clears the tunnel.
  `z` brings that back, unless another piece is laid first. In the same way, Up goes left and Left goes
  right. A gap of 40 ms does no harm.
