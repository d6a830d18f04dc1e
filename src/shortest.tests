import ./attempt { Attempt }
import ./levels { Level, make_trench }

test "the shortest tunnel may be the mole's own, or a few pieces shorter" {
  (level, seed, fewest) = each((1, 1, 4), (2, 3, 5), (3, 1, 10), (8, 1, 20))
  expect shortest_tunnel(make_trench(level, u32(seed))).size == fewest
}

test "the shortest tunnel can be laid, and is accepted" (level: Level, seed: u32) {
  trench = make_trench(level, seed)
  tunnel = shortest_tunnel(trench)
  laid = Attempt.after_moves(trench, tunnel)
  expect laid.tunnel == tunnel and laid.is_accepted()
}
