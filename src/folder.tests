import system { FakeDisk }
import ./example
import ./fixtures { sewn_panels, spot }
import ./piece { EdgeId }
import ./sewing { Seam }

with Fs, Disk, FileInfo, FileControl = FakeDisk.new()

// Opens the folder, and saves a pattern in it.
fn replace_with(garment: Pattern) {
  var history = load(".").1
  save(".", garment, edit history)
}

test "a pattern reads back as it was saved" {
  expect load(".").0 is none
  replace_with(example.gown())
  expect load(".").0 == example.gown()
}

test "a power cut during a save leaves the old pattern, or the new one and a copy of the old" {
  replace_with(sewn_panels())
  changes = each(0..25)
  Disk.power_loss_after = changes
  replace_with(example.gown()) catch _ { expect changes < 24 }
  Disk.restart(each(0..10))
  expect load(".").0 == sewn_panels() or load(".").0 == example.gown()
  if load(".").0 != sewn_panels() or io.exists("./earlier/1") {
    expect load("./earlier/1").0 == sewn_panels()
  }
}

test "a copy has the exact bytes, and the number after the highest, and leaves the others alone" {
  (names, next): (List<Text>, Text) = each(
    ([], "1"),
    (["notes", "-4", "7a"], "1"),
    (["1", "9", "10"], "11"),
    (["007"], "8"),
    (["99999999999999999999"], "100000000000000000000"),
  )
  var history = load(".").1
  for name in names { Fs.files["earlier/{name}/pattern.json"] = copy name.bytes }
  damaged: List<u8> = [0xff, 0, '\r', '\n']
  io.save("./pattern.json", damaged)
  save(".", sewn_panels(), edit history)
  expect io.read("./earlier/{next}/pattern.json") == damaged
  expect io.list_names("./earlier").size == names.size + 1
    and history.arrivals == ["earlier/{next}"]
  for name in names { expect io.read_text("./earlier/{name}/pattern.json") == name }
}

test "a file that can't be read for a copy isn't saved over" {
  var history = load(".").1
  io.save("./pattern.json", "private")
  Fs.failing_calls = [0]
  expect save(".", sewn_panels(), edit history) fails io.Error(_)
  expect io.read_text("./pattern.json") == "private"
}

test "a copy that's deleted before the save is tried again is made again" {
  replace_with(sewn_panels())
  var history = load(".").1
  Fs.free_bytes = to_json(sewn_panels()).size + 100
  expect save(".", example.gown(), edit history) fails io.Error { reason: :full, .. }
  expect load("./earlier/1").0 == sewn_panels()

  io.remove_tree("./earlier")
  Fs.free_bytes = 1 << 30
  save(".", example.gown(), edit history)
  expect load("./earlier/1").0 == sewn_panels()
}

test "a file that was edited to break a rule is refused" {
  (right, wrong) = each(
    (`"folds":[6]`, `"folds":[2]`),  // A fold is in a seam.
    (`"folds":[6]`, `"folds":[5]`),  // A fold is curved.
    (`"folds":[6]`, `"folds":[99]`),
    (`"folds"`, `"flods"`),
    (`"run":[8]`, `"run":[2]`),
    (`"run":[8]`, `"run":[4]`),
    (`"run":[8]`, `"run":[8,2]`),   // The band is in its own run.
    (`"run":[8]`, `"run":[8,10]`),  // An edge is in two runs.
    (`"run":[8]`, `"run":[8,6]`),   // A fold is in a run.
    (`"run":[8]`, `"run":[8,99]`),
    (`"run":[8]`, `"run":[]`),
    (`"run":[8]`, `"run":[8,8,8,8,8,8,8,8,8,8,8,8,8,8,8,8,8,8,8,8,8]`),
    (`"percent":100`, `"percent":49`),
    (`"percent":100`, `"percent":301`),
    (`"edge":7`, `"edge":11`),
    (`"usual_margin":6.0`, `"usual_margin":0`),
    (`"base":2`, `"base":4`),
    (`"500 g",`, ""),
    (`"500 g"`, `"1000 G"`),
    (`"x":90.0`, `"x":9000.0`),
  )
  saved = json.encode(example.gown())
  expect saved.contains(right)
  io.save("./pattern.json", saved.replace(right, wrong))
  expect load(".") fails json.Error(_)
}

test "placed notches read back, unless the file was edited to break their rules" {
  var gown = example.gown()
  gown.place_notches(spot(1, 5), [20, 60])
  replace_with(gown)
  expect load(".").0 == gown

  wrong = each(
    "[6,[20]]",  // A fold.
    "[2,[20]]",  // A band.
    "[8,[20]]",  // An edge of a run.
    "[99,[20]]",
    "[12,[]]",
    "[12,[0]]",
    "[12,[100]]",
    "[12,[60,20]]",
    "[12,[20,20]]",
    "[12,[1,2,3,4,5,6,7,8,9,10,11]]",
  )
  io.save("./pattern.json", json.encode(gown).replace("[12,[20,60]]", wrong))
  expect load(".") fails json.Error(_)
}

test "a pattern that was saved before notches could be placed has none" {
  earlier = json.encode(example.gown()).replace(`,"placed_notches":[]`, "")
  expect not earlier.contains("placed")
  io.save("./pattern.json", earlier)
  expect load(".").0 == example.gown()
}

test "a seam that was saved before there were runs has its first edge as its band" {
  saved = json.encode(sewn_panels())
  (before, some(rest)) = saved.cut_text(`"seams":[`) else panic("it has seams")
  (_, some(after)) = rest.cut_text("}]") else panic("they end")
  earlier_seam = `{"first":8,"second":2,"allowed_mismatch":0.5,"notches":3,"margin":4.0}`
  io.save("./pattern.json", before + `"seams":[` + earlier_seam + "]" + after)
  expect load(".").0?.sewing.seams
    == [Seam { band: EdgeId(8), run: [EdgeId(2)], allowed_mismatch: 0.5, notches: 3, margin: 4 }]
}
