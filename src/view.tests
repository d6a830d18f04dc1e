// A Session runs the view with no terminal.

test "the screen shows the finds, the stones and the mole" {
  var app = App.new(), session = ui.Session.new((80, 24))
  frame = session.render((edit provider) => with ui.View = edit provider { show(edit app) })
  expect frame.text().contains("  ☼   o.o   ☼    ☼    ☼    ☼    ☼")
  expect frame.text().contains("  Ω    Ω   ▟█▙   Ω    Ω    Ω    Ω")
}
