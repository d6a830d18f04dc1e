# Notes

## Open questions about the spec
None.

## Rules that must always hold
1. Undoing a tunnel never adds or loses a find, and never moves a stone.
2. Every trench was made by a legal journey: one square at a time, inside the wall and around the
   stones, with each find kicked into the square that the mole had just left.
3. Every trench can be solved within its length limit, and none is solved before I start.
4. Any tunnel within the limit that restores all the layers is accepted, even if it isn't the way
   that the mole went. No other tunnel is.
5. The second view always shows what undoing my tunnel does, however I've laid and lifted pieces.
6. Nothing in my game changes while the terminal is too small to show it.
7. Caps Lock makes no difference to what a key does.
8. On any color terminal, no two layers have the same earth, and no find, stone or piece is
   invisible.

## Other rules
- The mole's own square is always empty. It began in a hollow in the top layer, and it's asleep in
  the square where it stopped. So a tunnel is laid backward from the mole.
- A journey or a tunnel may cross itself.
- A trench may have a solution that's much shorter than its limit.
- A tunnel needn't use all of its pieces, or end where the mole went in. That place isn't shown.
- Finds from the same layer are alike, so a find may return to any square of its layer.
- A layer gets its ✓ when it has all of its own finds and no others.
- A solved tunnel can still be changed, and Enter only goes on while it's solved.
- Enter keeps the seed for the next level. `n`, or Enter after the last level, takes the next seed
  that gives a different wall. After the largest seed comes 0.
- A solved trench says only that it's solved, and not why a move was refused.
- Hints cost nothing and never change the tunnel. They last until the trench is left.
- Any key that lays or lifts pieces ends a replay, even if its move is refused. So does Space.
- If the terminal is too small for the trench, it asks for a larger one, and the game waits. `q`,
  Ctrl-C and Ctrl-Z work. Every other key does nothing and isn't kept for later, even one that's
  typed right behind the Enter that led to a deeper trench. A replay stands still, and goes on from
  the same piece, a whole beat after there's room.
- Ctrl-H is Backspace, and never a hint.
- Nothing is saved between runs.
