import system { FakeDisk }
import ./example
import ./fixtures { sewn_panels }

with Fs, Disk, FileInfo, FileControl = FakeDisk.new()

test "a pattern reads back as it was saved" {
  expect load(".") is none
  save(".", example.gown())
  expect load(".") == example.gown()
}

test "a power cut during a save leaves the old pattern or the new one" {
  save(".", sewn_panels())
  Disk.power_loss_after = each(0..10)
  save(".", example.gown()) catch _ {}
  Disk.restart(each(0..10))
  expect load(".") == sewn_panels() or load(".") == example.gown()
}

test "a file that was edited to break a rule is refused" {
  (right, wrong) = each(
    (`"folds":[6]`, `"folds":[2]`),  // A fold is in a seam.
    (`"folds":[6]`, `"folds":[5]`),  // A fold is curved.
    (`"folds":[6]`, `"folds":[99]`),
    (`"folds"`, `"flods"`),
    (`"second":8`, `"second":2`),
    (`"second":8`, `"second":4`),
    (`"edge":7`, `"edge":11`),
    (`"usual_margin":6.0`, `"usual_margin":0`),
    (`"base":2`, `"base":4`),
    (`"500 g",`, ""),
    (`"500 g"`, `"1000 G"`),
    (`"x":90.0`, `"x":9000.0`),
  )
  saved = json.encode(example.gown())
  expect saved.contains(right)
  io.save("./pattern.json", saved.replace(right, wrong))
  expect load(".") fails json.Error(_)
}
