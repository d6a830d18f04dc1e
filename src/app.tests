// Starts a game in this trench with a new notebook, for the tests of other modules.
pub fn app_at(level: Level, seed: u32) -> App { App.start(level, seed, 0, Notebook.new()) }
