// Taking back c, n or h with z.
import ./helpers/game { Game, backspace, long_way, screen_after, short_way }
import ./helpers/screen_text { first_line, level_lines }

test "z gives back the tunnel that c lifted, and a second z leaves it" {
  var game = Game(8)
  before = game.press("wwwdssdw")
  expect before.contains("Pieces 8/24   ↑ ↑ ↑ → ↓ ↓ → ↑ ·")
  expect game.press("c").contains("Pieces 0/24")
  expect game.press(each("z", "Z")) == before
  expect game.press("z") == before
  expect first_line(game.press("wasawdwdsddw")).contains("★★★")
}

test "z gives back the trench that n left, which is its level's bookmark again" {
  var game = Game()
  fresh = game.press("awn")
  expect fresh.contains("seed 2\n") and fresh.contains("Pieces 0/4")
  back = game.press("z")
  expect back.contains("seed 1\n") and back.contains("Pieces 2/4    ← ↑ ·")
  expect level_lines(game.press("\t"))[0] == "> Level 1 0 solved 0 stars seed 1"
  expect game.press("2\t1") == back
}

test "z gives back the trench that n left, even if n skipped a seed or went around to 0" {
  var game = Game(1, each(u32(2393), u32.max_value()))
  before = game.draw()
  expect game.press("nz") == before
}

test "z gives back the whole screen, with its stars, its paw prints and its message" {
  var game = Game(8)
  before = game.press(each(long_way, short_way, "hhww", "wwwwwww"))
  expect game.press(each("cz", "nz", "czcz", "nzcz")) == before
}

test "z takes back the latest paw print, and the next h shows it again" {
  var game = Game(2)
  three = game.press("hhh")
  expect three.contains("Paw prints    → ↓ ↓\n")
  two = game.press("z")
  expect two.contains("Paw prints    → ↓\n") and game.press("z") == two
  expect game.press("h") == three
}

test "z takes back only the latest of c, n and h" {
  (first, latest) = each(("c", "h"), ("n", "h"), ("h", "c"), ("h", "n"), ("c", "n"))
  expect screen_after("aw{first}{latest}zz") == screen_after("aw{first}")
}

test "z goes back just one step" {
  var game = Game()
  expect game.press("awnn").contains("seed 3\n")
  back = game.press("z")
  expect back.contains("seed 2\n") and back.contains("Pieces 0/4")
  expect game.press("z") == back
}

test "z ends a replay when it takes something back" {
  keys = each("aw h", "awh ")
  expect screen_after(keys).contains("Undoing your tunnel")
  expect screen_after("{keys}z") == screen_after("aw")
}

test "with nothing to take back, z leaves a replay and a refusal alone" {
  var game = Game()
  screen = game.press(each("", "aw ", "s", "awcz ", "awcau", "awdw", "awdw\r"))
  before = game.app
  expect game.press("z") == screen and game.app == before
}

test "a c with no pieces to lift isn't the latest, and laying a piece ends the chance" {
  var game = Game(2)
  expect game.press("dssccz").contains("Pieces 3/7    → ↓ ↓ ·")
  expect game.press("cdz").contains("Pieces 1/7    → ·")
}

test "an h with no paw print left to show isn't the latest" {
  expect screen_after("hhhhhz") == screen_after("hhh")
  expect screen_after("hhhhawchz") == screen_after("hhhhaw")
}

test "z does nothing on the page, and the chance outlasts that and a refused move" {
  var game = Game()
  expect game.press("awcs").contains("The trench ends there.")
  expect game.press("\tz\t").contains("Pieces 0/4")
  back = game.press("z")
  expect back.contains("Pieces 2/4    ← ↑ ·") and back == screen_after("aw")
}

test "the chance outlasts any key that does nothing" {
  idle = each("u", backspace, "c", " ", "\r", "1", "x", "\t9\t")
  expect screen_after("aw{each("c", "n")}{idle}z") == screen_after("aw")
}

test "a move that's refused for a stone or for want of pieces leaves the chance" {
  (tunnel, refused) = each(("d", "d"), ("wddd", "d"))
  expect screen_after("{tunnel}h{refused}z") == screen_after(tunnel)
}

test "z waits for a terminal that's large enough, and isn't kept for later" {
  var game = Game()
  cleared = game.press("awc")
  _ = game.resize_and_draw(60, 24)
  _ = game.press("z")
  expect game.resize_and_draw(80, 24) == cleared and game.press("z") == screen_after("aw")
}

test "a paw print stays once a piece is laid or lifted, or Enter goes on" {
  keys = each("awdhw", "awdhu", "awdhwu", "awdha", "awdwh\r\t1")
  expect screen_after("{keys}z") == screen_after(keys)
  expect screen_after("awdwh\rz\t1").contains("Paw prints    ←\n")
}

test "choosing a level on the page ends the chance, even if it's the present one" {
  var game = Game(2)
  screen = game.press("dssc\t{each("2", "1\t2")}")
  expect screen.contains("Pieces 0/7") and game.press("z") == screen
}

test "Enter can't be taken back, even on the last level, where it does as n does" {
  var game = Game(8)
  screen = game.press("{short_way}{each("", "h")}\r")
  expect screen.contains("seed 2\n") and game.press("z") == screen
}

test "a hint that's taken back has been seen, so even a shortest tunnel earns one star" {
  screen = screen_after("hz{each("", "nz", "\t2\t1")}awdw")
  expect first_line(screen).contains("★☆☆") and not screen.contains("Paw prints")
}

test "a hint that's taken back costs no stars that were earned, and none in another trench" {
  expect screen_after("awdwhz") == screen_after("awdw")
  expect first_line(screen_after("hznsdww")).contains("★★★")
}
