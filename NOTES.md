# Notes

## Open questions about the spec
- **What was in the square where the mole began?** The spec doesn't say, and a find there would have
  to share its square with the first one that's kicked. Here the mole's own square is always empty:
  it began in a hollow in the top layer, and it's asleep in the square where it stopped. So a tunnel
  is laid backward from the mole.
- **May a journey cross itself?** "Each time it entered a square" is read as yes, both for the mole
  and for the player.

## Rules that must always hold
1. Undoing a tunnel never adds or loses a find, and never moves a stone.
2. Every trench was made by a legal journey: one square at a time, inside the wall and around the
   stones, with each find kicked into the square that the mole had just left.
3. Every trench can be solved within its length limit, and none is solved before I start.
4. Any tunnel within the limit that restores all the layers is accepted, even if it isn't the way
   that the mole went. No other tunnel is.
5. The second view always shows what undoing my tunnel does, however I've laid and lifted pieces.
