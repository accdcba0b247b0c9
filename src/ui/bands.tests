// Sews bands by the keys.
import /src/example
import /src/fixtures { gown_with_neckband, points, spot }
import /src/pattern { Pattern, Spot }
import ./desk { Desk, backspace, drawing, escape, prose, squeezed }

const front_neck = spot(0, 4)
const back_neck = spot(1, 4)
const band = spot(3, 0)

fn rectangle(name: Str, width: Str, height: Str) -> Text {
  drawing(name, "0 0; {width} 0; {width} {height}; 0 {height}")
}

fn gown_and_band() -> Desk {
  var user = Desk(Pattern.new())
  user.press("e" + rectangle("Band", "128", "20"))
  user
}

// Returns the screen after these keys are pressed on an edge.
fn press_on(edit user: Desk, edge: Spot, keys: Str) -> Text {
  user.select(edge)
  user.screen(keys)
}

// Each size's row in the panel, from the band's length on.
fn rows(screen: Str) -> List<Text> {
  found =
    screen.lines().filter(line => line.contains("│") and (line.contains("✗") or line.contains("✓")))
  found.map(line => squeezed((line.cut_text(" g ").1 else "").cut_text("│").0))
}

fn last_run(user: Desk) -> Text {
  seam = user.state.garment.sewing.seams.last() else panic("there's a seam")
  user.state.garment.edge_names(seam.run)
}

test "a neckband is sewn along four edges, stretched, and graded until it fits" {
  var user = gown_and_band()
  user.press("s")
  for neck in [back_neck, front_neck, front_neck, back_neck] { _ = press_on(edit user, neck, " ") }
  run = "Back 5-6, Front 5-6, Front 5-6, Back 5-6"
  expect prose(user.screen(""), :left_of_panel)
    .contains("Run so far: {run} Enter sews Band 1-2 to this run of 4")

  screen = user.screen("\r")
  expect last_run(user) == run and screen.contains("Seam F: Band 1-2")
  expect rows(screen)
    == ["128.0 129.6 1.6 ✓", "128.0 140.2 12.2 ✗", "128.0 150.6 22.6 ✗", "128.0 161.2 33.2 ✗"]

  expect rows(user.screen("%85\r"))
    == ["128.0 110.2 17.8 ✗", "128.0 119.2 8.8 ✗", "128.0 128.0 0.0 ✓", "128.0 137.0 9.0 ✗"]
  expect not press_on(edit user, spot(3, 1), "g9 0\r\tg9 0\r").contains("✗")
  expect user.state.garment == gown_with_neckband()
}

test "a refused edge keeps the run, Backspace shortens it, and the seam is one undo" {
  var user = gown_and_band()
  before = copy user.state.garment
  user.press("s")
  _ = press_on(edit user, back_neck, " ")
  for (edge, reason) in [
    (spot(0, 5), "on a fold"),
    (spot(0, 1), "is in a seam"),
    (band, "itself"),
  ] {
    screen = prose(press_on(edit user, edge, " "), :left_of_panel)
    expect screen.contains(reason) and screen.contains("Run so far: Back 5-6 ")
  }

  longest = "Run so far: Back 5-6" + ", Front 5-6".repeat(19)
  screen = press_on(edit user, front_neck, " ".repeat(19))
  expect prose(screen, :left_of_panel).contains("{longest} Enter sews")
  expect prose(user.screen(" "), :left_of_panel).contains("{longest} A run has from 1 to 20 edges.")

  user.press(backspace.repeat(18))
  _ = press_on(edit user, spot(2, 0), "\r")
  expect last_run(user) == "Back 5-6, Front 5-6"
  user.press("u")
  expect user.state.garment == before and before.sewing.seams.size == 5

  _ = press_on(edit user, band, "s")
  _ = press_on(edit user, back_neck, " ")
  expect rows(press_on(edit user, front_neck, " ".repeat(19) + "\r"))
    == ["128.0 759.6 631.6 ✗", "128.0 815.3 687.3 ✗", "128.0 869.1 741.1 ✗", "128.0 924.8 796.8 ✗"]
}

test "Escape forgets the run, and with none left Enter takes the selected edge" {
  var user = gown_and_band()
  before = copy user.state.garment
  user.press("s")
  screen = press_on(edit user, back_neck, " " + each(backspace.repeat(2), "{escape}]]s"))
  expect user.state.garment == before and not screen.contains("Run so far")
  _ = press_on(edit user, front_neck, "\r")
  expect last_run(user) == "Front 5-6"
}

test "a run with long names shows its end, and leaves the panel its numbers" {
  var garment = example.gown()
  for name in ["Band", "n".repeat(200)] { garment.add_piece(name, points("0 0; 50 0; 0 50")) }
  var user = Desk(garment)
  _ = press_on(edit user, band, "s]" + " ".repeat(19))
  _ = press_on(edit user, back_neck, " ")
  screen = press_on(edit user, spot(0, 1), "")
  expect prose(screen, :left_of_panel).contains("1-2, Back 5-6 Enter sews")
    and rows(screen).size == 4
}

fn expect_free(edit user: Desk, edges: [Spot]) {
  for edge in edges {
    screen = press_on(edit user, edge, "")
    expect screen.contains("Not paired") and screen.contains("Margin 6 mm")
  }
}

test "a seam's edges share its margin, stay whole, and leave it together" {
  var user = Desk(gown_with_neckband())
  _ = press_on(edit user, back_neck, "m4\r")
  sewn = copy user.state.garment
  expect press_on(edit user, each(band, front_neck), "").contains("Margin 4 mm")
  for (edge, key) in [(front_neck, "i"), (front_neck, "x"), (band, "f")] {
    expect press_on(edit user, edge, key).contains("Unpair it first")
  }

  _ = press_on(edit user, back_neck, "X")
  expect_free(edit user, [spot(2, 0), front_neck])
  user.press("u")
  _ = press_on(edit user, front_neck, "S")
  expect_free(edit user, [band, front_neck, back_neck])

  screen = user.screen("u")
  expect user.state.garment == sewn and screen.contains("85%") and screen.contains("Margin 4 mm")
}

fn ruffled_hem(length: Str) -> Desk {
  var user = Desk(Pattern.new())
  user.press(rectangle("Hem", "50.5", "50") + rectangle("Ruffle", length, "20") + "s[\r")
  user
}

test "a ruffle is flagged only if it's further than allowed from its wanted length" {
  (length, verdict) =
    each(("77.8", "2.0 ✓"), ("73.8", "2.0 ✓"), ("77.9", "2.1 ✗"), ("73.7", "2.1 ✗"))
  var user = ruffled_hem(length)
  expect user.screen("%").contains("Length of the band: Ruffle 1-2")
  screen = user.screen("150\r")
  expect screen.contains("150%") and rows(screen) == List.filled(4, "{length} 75.8 {verdict}")
}

test "a percent is a whole number from 50 to 300, and only a seam has one" {
  var user = ruffled_hem("77.8")
  before = copy user.state.garment
  expect user.screen("%{each("49", "301", "85.5", "-85", "%")}\r").contains("Type a whole number")
  expect user.screen("{escape}\t%").contains("isn't in a seam") and user.state.garment == before

  (typed, percent) = each(("50", 50), ("300", 300), (" 85 %", 85))
  _ = press_on(edit user, spot(1, 0), "%{typed}\r")
  expect user.state.garment.sewing.seams[0].percent == percent
  expect not user.screen("%100\r").contains("%") and user.state.garment == before
}

test "the other questions about a band's seam don't speak of two edges" {
  var user = ruffled_hem("77.8")
  (key, plain, stretched) =
    each(("m", "its partner", "every edge"), ("a", "two edges", "wanted length"))
  expect user.screen(key).contains(plain)
  expect user.screen("{escape}%150\r{key}").contains(stretched)
}
