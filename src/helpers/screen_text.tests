// Picks parts out of the text on a screen.
import ../picture { picture_columns }

pub fn first_line(screen: Str) -> Text { copy screen.lines()[0] }

// Returns the rows of the two views that hold squares, without the seams between them.
pub fn layer_rows(screen: Str) -> List<Text> {
  screen.lines().filter(line => line.contains("✓") or line.contains("✗")).map(line => copy line)
}

pub fn second_view(screen: Str) -> List<Text> {
  layer_rows(screen).map(row => row.char_list()[picture_columns..].map(char => "{char}").join(""))
}

// Returns the page's line for each level, with single spaces between its words.
pub fn level_lines(screen: Str) -> List<Text> {
  screen.lines()
    .map(line => line.words().list().join(" "))
    .filter(line => line.starts_with("Level ") or line.starts_with("> Level "))
}
