// The state of a game. This module knows nothing about the screen.
import ./wall { Place, Wall }

pub type App { pub readonly wall: Wall }

pub fn App.new() -> App {
  App { wall: Wall.undisturbed(6, [Place { column: 2, row: 1 }], 1) }
}
