// The stars that a tunnel earns, and the fewest pieces that the message gives.
import ./helpers/game { Game, long_way, screen_after, short_way }
import ./helpers/screen_text { first_line }

test "a shortest tunnel earns three stars, and a later hint takes none away" {
  var game = Game()
  expect first_line(game.draw()).contains("☆☆☆")
  solved = game.press("awdw")
  expect first_line(solved).contains("★★★") and not solved.contains("It can be done in")
  hinted = game.press("h")
  expect first_line(hinted).contains("★★★") and hinted.contains("Paw prints    ←\n")
}

test "after a hint, even a shortest tunnel earns one star" {
  expect first_line(screen_after(each("hawdw", "awdhw", "hcawdw", "hawdwcawdw"))).contains("★☆☆")
}

test "a longer tunnel earns two stars, and a trench keeps its best" {
  var game = Game(8)
  long = game.press(long_way)
  expect first_line(long).contains("★★☆") and long.contains("It can be done in 20 pieces.")
  expect long.contains("Press Enter for another like it.") and not long.contains("…")
  short = game.press("c{short_way}")
  expect first_line(short).contains("★★★") and not short.contains("It can be done in")
  expect game.press("c{long_way}") == long.replace("★★☆", "★★★")
}

test "a hint between two tunnels leaves two stars, however short the second is" {
  var game = Game(8)
  expect first_line(game.press("{long_way}hc{short_way}")).contains("★★☆")
}

test "a spare piece keeps the stars, and the message gives the fewest pieces" {
  var game = Game(3)
  solved = game.press("wdssdsdwww")
  expect solved.contains("Pieces 10/11") and first_line(solved).contains("★★★")
  spare = game.press("a")
  expect spare.contains("Pieces 11/11") and first_line(spare).contains("★★★")
  expect spare.contains("Solved!") and spare.contains("It can be done in 10 pieces.")
  expect game.press("u") == solved
}

test "a longer tunnel that's come back to still gives the fewest pieces" {
  var game = Game(8)
  before = game.press(long_way)
  expect game.press("\t1\t8") == before
}
