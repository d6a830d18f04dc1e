// What the screen shows, and what each key does.
import extra/term_ui as ui
import extra/tui { Style }
import ./app { App }
import ./picture

pub fn show(edit app: App) {
  ui.label("Where the Mole Went", style: Style { bold: true })
  ui.canvas((edit frame) => frame.put_frame(0, 0, picture.paint(app.wall)))
  if ui.is_pressed(:char('q'), help: "quit") { ui.quit() }
  ui.key_help()
}
