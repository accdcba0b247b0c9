import ./fixtures { two_panels }

test "the screen names the pieces" {
  var app = App.new(two_panels()), session = ui.Session.new((80, 24))
  frame = session.render((edit provider) => with ui.View = edit provider { show(edit app) })
  expect frame.text().contains("Front") and frame.text().contains("Back")
}
