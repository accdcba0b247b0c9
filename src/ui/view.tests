import /src/example
import /src/fixtures { gown_with_neckband, legs, spot }
import /src/pattern { Pattern }
import /src/units { Shift }
import ./desk { Desk, drawing }

test "the picture numbers the corners, letters the seams and marks the fold" {
  var user = Desk(example.gown())
  screen = user.screen("")
  expect ["[1]", "6", "A", "C", "fold", "◆"].all(mark => screen.contains(mark))
  expect user.screen("\t\t").contains("[3]") and user.screen("\x1b[Z").contains("[2]")
  expect not user.screen("]").contains("fold")
}

test "a band has a join mark between each two of its notches, and the run has none" {
  var user = Desk(gown_with_neckband())
  expect not user.screen("").contains("╋")
  marks = user.screen("[").char_list().filter(char => char is '◆' | '╋')
  expect marks == "◆╋◆╋◆╋◆".char_list()
}

test "a size with a mismatch is marked, whichever size is shown" {
  var gown = example.gown()
  gown.grade(spot(0, 1), 0, Shift { x: 7, y: 9 })
  var user = Desk(gown)
  expect user.screen("").lines()[1].trim() == "Size   500 g ✗  1000 g  1500 g (base)  2000 g"
  expect not user.screen("").contains("A!") and user.screen("<<").contains("A!")
}

test "a screen of any size can be drawn" (columns: u8, rows: u8) {
  var user = Desk(example.gown())
  user.session.resize((Int(columns), Int(rows)))
  for key in ["", "o", "z"] { user.press(key) }
}

test "a crowded seam is flagged in the tabs, the panel and the report" {
  var user = Desk(Pattern.new())
  user.press(drawing("Legs", legs("64")))
  screen = user.screen("\t\t\tg1.5 0\r\tg1.5 0\r\t\t\t\t\ts\t\t\t\t\t\t\ra80\r<<")
  expect screen.lines()[0].contains("Legs ✗") and screen.contains("seam is in a gap too narrow")
  expect screen.lines()[1].trim() == "Size   500 g ✗  1000 g  1500 g (base)  2000 g"
  expect user.screen("v").contains("Legs in 500 g: a seam is in a gap too narrow for its margin.")
}
