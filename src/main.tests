// These tests run the real main on a simulated machine, with a terminal and a disk.
import random
import tasks
import extra/tui
import server/scenarios {
  HostProcess, becomes_true, main_host, read_file, start_command, write_file,
}
import ./example
import ./fixtures { gown_with_neckband, legs }
import ./ui/desk { Desk, drawing, prose }
import ./units { Mm }

fn screen(program: HostProcess) -> Text {
  var pane = tui.Pane.new(80, 24, 0)
  _ = pane.push(program.terminal_output().bytes)
  pane.frame(0).text()
}

// Types the keys, and waits for the screen to show the text.
fn press(program: HostProcess, keys: Str, expected: Str) {
  program.type_text(keys)
  expect becomes_true(2s, () => screen(program).contains(expected))
}

// The same, for a message that may wrap.
fn press_and_read(program: HostProcess, keys: Str, expected: Str) {
  program.type_text(keys)
  expect becomes_true(2s, () => prose(screen(program)).contains(expected))
}

fn start() -> HostProcess { start_command("gown", has_terminal: true) }

fn start_with_saved_gown() -> HostProcess {
  program = start()
  program.type_text("e")
  _ = tasks.sleep(1s)
  program
}

fn saved_gown() -> Pattern? { json.try_decode<Pattern>(try read_file("gown/pattern.json")) }

// Where a new pattern's sizes are printed, smallest first.
const pdf_files: List<Text> =
  ["500", "1000", "1500", "2000"][..].map(grams => "gown/size-{grams}-g.pdf")

fn printed_sizes() -> List<Text?> { pdf_files.map(file => read_file(file)) }

fn remove_pdfs() {
  for file in pdf_files { scenarios.remove_file(file) }
}

test "the last change is saved, however the program is stopped" with scenarios {
  scenarios.run(main, autostart: false, () => {
    program = start()
    press(program, "e", "Sleeve")
    way = each("q", "\x03", "signal")
    if way == "signal" { program.signal(:term) } else { program.type_text(way) }
    code = program.wait_for_exit(6s)
    expect code == if way == "q" { 0 } else if way == "signal" { 143 } else { 130 }
    expect saved_gown() == example.gown()
  })
}

test "a killed program starts again where it was" with scenarios {
  scenarios.run(main, autostart: false, () => {
    first = start()
    press(first, "et-7 0\r", "at -7 0")
    _ = tasks.sleep(500ms)
    first.signal(:kill)
    _ = first.wait_for_exit(1s)
    press(start(), "", "at -7 0")
  })
}

test "a second editor is kept out of an open pattern" with scenarios {
  scenarios.run(main, autostart: false, () => {
    first = start()
    press(first, "e", "Sleeve")
    second = start()
    second.type_text("XXXq")
    expect second.wait_for_exit(1s) == 1
    first.type_text("q")
    expect first.wait_for_exit(1s) == 0 and saved_gown() == example.gown()
  })
}

test "a damaged pattern is left alone" with scenarios {
  scenarios.run(main, autostart: false, () => {
    write_file("gown/pattern.json", "shopping list")
    program = start()
    program.type_text("eq")
    expect program.wait_for_exit(1s) == 1 and read_file("gown/pattern.json") == "shopping list"
  })
}

test "a full disk is reported until there's room, and then the work is saved" with scenarios {
  scenarios.run(main, autostart: false, () => {
    program = start()
    press(program, "", "Press n")
    main_host().edit_disk(disk => disk.free_bytes = 0)
    press(program, "e", "Not saved")
    main_host().edit_disk(disk => disk.free_bytes = 1 << 30)
    expect becomes_true(1s, () => not screen(program).contains("Not saved"))
    expect saved_gown() == example.gown()
  })
}

test "work that can't be saved is printed at the end" with scenarios {
  scenarios.run(main, autostart: false, () => {
    program = start()
    press(program, "", "Press n")
    main_host().edit_disk(disk => disk.free_bytes = 0)
    program.type_text("eq")
    expect program.wait_for_exit(1s) == 1 and program.terminal_output().contains(`"name": "Sleeve"`)
  })
}

test "it says so if there's no terminal" with scenarios {
  scenarios.run(main, autostart: false, () => {
    ended = scenarios.run_command("gown")
    expect ended.exit_code == 1 and ended.stderr.contains("can't use the terminal")
  })
}

test "p prints the size that's shown, on the chosen paper" with scenarios {
  scenarios.run(main, autostart: false, () => {
    program = start()
    press(program, "p", "nothing to print")
    press(program, "e<wp", "Wrote size-1000-g.pdf (3 pages).")
    pdf = read_file("gown/size-1000-g.pdf") else panic("it was written")
    expect pdf.contains("(gown ") and pdf.contains("/MediaBox [0 0 612.000 792.000]")
    expect read_file("gown/size-1500-g.pdf") is none
  })
}

test "P prints every size that it can, and says which are wrong" with scenarios {
  scenarios.run(main, autostart: false, () => {
    program = start()
    press(program, "e\t\t\t<<G90 20\r<G5 50\rP", "500 g wasn't printed. Front: its outline")
    press(program, "p", "Wrote size-2000-g.pdf (5 pages), with seams that don't match.")
    expect read_file("gown/size-500-g.pdf") is none
      and read_file("gown/size-1000-g.pdf") is not none
  })
}

test "a size that the disk has no room for isn't said to be written" with scenarios {
  scenarios.run(main, autostart: false, () => {
    program = start()
    press(program, "e", "Sleeve")
    main_host().edit_disk(disk => disk.free_bytes = 0)
    press(program, "p", "1500 g wasn't printed")
  })
}

test "a renamed size gets a PDF named by its letters and digits, and its old one is left alone"
    with scenarios {
  scenarios.run(main, autostart: false, () => {
    program = start()
    press_and_read(program, "eP", "Wrote size-2000-g.pdf")
    before = printed_sizes()[2] else panic("it was written")
    press_and_read(program, "R2½ lb\rP", "Wrote size-2-lb.pdf")
    expect read_file("gown/size-2-lb.pdf") is not none
    expect read_file("gown/size-1500-g.pdf") == before and not screen(program).contains("1500")

    press_and_read(program, ")2 lb\r", "Another size has that name, or one with the same letters")
  })
}

test "the pattern is saved before it's printed, which may take a while" with scenarios {
  scenarios.run(main, autostart: false, () => {
    program = start()
    program.type_text("ep")
    expect becomes_true(100ms, () => read_file("gown/size-1500-g.pdf") is not none)
    expect saved_gown() == example.gown()
  })
}

test "a change is saved within a quarter of a second, while the keys keep coming" with scenarios {
  scenarios.run(main, autostart: false, () => {
    program = start()
    press(program, "e1", "0.1 mm")
    for presses in 1..=20 {
      program.type_text("\x1b[C")
      _ = tasks.sleep(50ms)
      if presses < 6 { continue }

      // Each press moves the corner by one tenth, and all but the last five are over 250 ms old.
      saved = saved_gown() else panic("it has been saved")
      expect saved.pieces[0].corners[0].places[0].x.units >= presses - 5
    }
  })
}

test "a change that's undone after its save failed halfway doesn't stay on the disk"
    with scenarios {
  scenarios.run(main, autostart: false, () => {
    program = start_with_saved_gown()

    // The new file is synced and takes the old one's place, and then the folder can't be synced.
    main_host().edit_disk(disk => disk.syncs_before_failure = 1)
    press(program, "X", "Not saved")
    expect saved_gown()?.pieces.size == 2
    press(program, "u", "Front")
    main_host().edit_disk(disk => disk.syncs_before_failure = none)
    program.type_text("q")
    expect program.wait_for_exit(1s) == 0 and saved_gown() == example.gown()
  })
}

const most_calls = 70

test "wherever a save fails, the disk ends up with the pattern on the screen" with scenarios {
  set_time_limit(120s)
  scenarios.run(main, autostart: false, () => {
    write_file("gown/pattern.json", folder.to_json(example.gown()))
    program = start()
    press(program, "", "Sleeve")

    // A save, with its copy of the file that was opened, makes fewer calls than this.
    good_calls = each(0..=most_calls)
    main_host().edit_disk(disk => disk.failing_calls = [good_calls])
    program.type_text("X")
    has_failed = becomes_true(400ms, () => screen(program).contains("Not saved"))
    expect good_calls < most_calls or not has_failed
    main_host().edit_disk(disk => disk.failing_calls = [])

    next = each("", "u", "ur", "X")
    program.type_text(next)
    if each(true, false) {
      program.type_text("q")
      expect program.wait_for_exit(1s) == 0
    } else {
      _ = tasks.sleep(1s)
      expect not screen(program).contains("Not saved")
    }

    var twin = Desk(example.gown())
    twin.press("X{next}")
    expect saved_gown() == twin.state.garment
    expect earlier_copy(1) == folder.to_json(example.gown()) and earlier_copy(2) is none
  })
}

// The keys that draw two pairs of legs, and sew an inside leg of each.
fn trousers(inside: Str) -> Text { drawing("Legs", legs(inside)).repeat(2) + "\ts[\t\r" }

const too_narrow = "wasn't printed. Legs: a seam is in a gap too narrow for its margin."
const still_there = "Its old PDF is still there."

test "a size that's refused is said to have its old PDF, and the others are written again"
    with scenarios {
  scenarios.run(main, autostart: false, () => {
    program = start()
    press_and_read(program, trousers("64") + "P", "Wrote size-2000-g.pdf")
    before = pdf_files.map(file => read_file(file) else panic("it was written"))

    press(program, "]\t\t\tg1.5 0\r\tg1.5 0\r".repeat(2) + "w", "US Letter")
    expect screen(program).lines()[1].trim() == "Size   500 g ✗  1000 g  1500 g (base)  2000 g"
    press_and_read(program, "P", "500 g {too_narrow} {still_there} Wrote size-1000-g.pdf")
    expect prose(screen(program)).count("Wrote") == 3
    for size, file in pdf_files { expect (read_file(file) == before[size]) == (size == 0) }
  })
}

test "whatever stops a size from printing, its old PDF is mentioned if it has one, and left alone"
    with scenarios {
  set_time_limit(120s)
  scenarios.run(main, autostart: false, () => {
    (keys, is_disk_full) = each(
      (trousers("58"), false),
      (trousers("62"), false),
      ("nBow\r t50 50\rt50 0\rt0 50\r\r", false),
      (trousers("62.1"), true),
    )
    had_pdf =
      each([false, false, false, false], [false, true, false, true], [true, true, true, true])
    for size, file in pdf_files {
      if had_pdf[size] { write_file(file, "old") }
    }

    program = start()
    press(program, keys + "w", "US Letter")
    _ = tasks.sleep(1s)
    if is_disk_full { main_host().edit_disk(disk => disk.free_bytes = 0) }
    press_and_read(program, "P", "2000 g wasn't printed")
    outcomes = prose(screen(program)).split_text(" g wasn't printed").list()[1..]
    expect outcomes.map(outcome => outcome.contains(still_there)) == had_pdf
    for size, file in pdf_files {
      expect read_file(file) == if had_pdf[size] { "old" } else { none }
    }
  })
}

// Opens a folder, types the keys and quits.
fn visit(home: Str, keys: Str) {
  program = start_command(home, has_terminal: true)
  program.type_text("{keys}q")
  expect program.wait_for_exit(2s) == 0
}

test "README.md's hat matches only once its tip is graded, and prints in every size"
    with scenarios {
  scenarios.run(main, autostart: false, () => {
    program = start()
    drawn = "nHat\r t130 0\rt65 110\r\r"
    press(program, "{drawn}\tg12 0\rs\t\r", "500 g ✗  1000 g ✗  1500 g (base)  2000 g ✗")
    expect screen(program).contains("Seam A: Hat 2-3 to Hat 3-1")
    press_and_read(program, "g6 8\rP", "Wrote size-2000-g.pdf (1 page).")
    expect not screen(program).contains("✗") and not printed_sizes().has(none)
  })
}

test "README.md's neckband is the same when it's opened again, and prints the same" with scenarios {
  scenarios.run(main, autostart: false, () => {
    band = "enBand\r t128 0\rt128 20\rt0 20\r\r"
    (necks, grading) = ("s]]\t\t\t\t [\t\t\t\t  ]\t\t\t\t \r", "]]\tg9 0\r\tg9 0\r")
    visit("gown", "{band}{necks}%85\r{grading}P")
    first = printed_sizes()
    expect saved_gown() == gown_with_neckband() and not first.has(none)

    remove_pdfs()
    visit("gown", "P")
    expect saved_gown() == gown_with_neckband() and printed_sizes() == first
  })
}

test "README.md's ties are there when the gown is opened again, and print the same" with scenarios {
  scenarios.run(main, autostart: false, () => {
    visit("gown", "eP")
    (plain, to_opening) = (printed_sizes(), "]\t\t\t\t\t")
    visit("gown", "{to_opening}k20 60\rP")
    first = printed_sizes()
    expect not first.has(none) and first.all(pdf => not plain.has(pdf))

    remove_pdfs()
    program = start()
    press(program, to_opening, "Notches at 20 60 %")
    press_and_read(program, "P", "Wrote size-2000-g.pdf")
    expect printed_sizes() == first
  })
}

test "a run along both sides of a narrow gap is printed only once its margins fit" with scenarios {
  scenarios.run(main, autostart: false, () => {
    program = start()
    pieces = drawing("Legs", legs("58")) + drawing("Strip", "0 0; 140 0; 140 20; 0 20")
    press(program, "{pieces}s[\t \t\t \r", "140.0 140.0   0.0 ✓")
    press_and_read(program, "P", "2000 g {too_narrow}")
    expect printed_sizes().all(pdf => pdf is none)
    press_and_read(program, "M3.9\rP", "Wrote size-2000-g.pdf")
    expect not printed_sizes().has(none)
  })
}

fn earlier_copy(number: Int) -> Text? { read_file("gown/earlier/{number}/pattern.json") }

test "a piece that's removed just before quitting is still in a copy of the file" with scenarios {
  scenarios.run(main, autostart: false, () => {
    visit("gown", "e")
    main_host().edit_disk(disk => { expect not disk.is_folder("gown/earlier") })
    yesterday = read_file("gown/pattern.json")
    visit("gown", "X")
    main_host().edit_disk(disk => { expect disk.is_folder("gown/earlier") })
    expect earlier_copy(1) == yesterday
    press(start_command("gown/earlier/1", has_terminal: true), "", "Front  Back  Sleeve")

    today = read_file("gown/pattern.json")
    visit("gown", "P")
    expect earlier_copy(2) is none

    program = start()
    program.type_text("M7\r")
    _ = tasks.sleep(1s)
    program.type_text("M8\rq")
    expect program.wait_for_exit(1s) == 0 and saved_gown()?.sewing.usual_margin == 8
    expect [1, 2, 3].map(number => earlier_copy(number)) == [yesterday, today, none]
  })
}

test "an earlier copy's pages are headed with its number" with scenarios {
  scenarios.run(main, autostart: false, () => {
    visit("gown", "e")
    visit("gown", "X")
    visit("gown/earlier/1", "P")
    pdf = read_file("gown/earlier/1/size-500-g.pdf") else panic("it was written")
    expect pdf.contains(`(1 \267 500 g \267 page 1 of 3)`)
  })
}

const replaced = "pattern.json was replaced while it was open. That file is kept in"

test "a file that arrives while the pattern is open is kept, and the screen says where"
    with scenarios {
  scenarios.run(main, autostart: false, () => {
    program = start_with_saved_gown()
    write_file("gown/pattern.json", "not a pattern")
    press(program, "M7\r", "{replaced} earlier/1.")
    expect earlier_copy(1) == "not a pattern"

    var gown = example.gown()
    gown.set_usual_margin(7)
    expect saved_gown() == gown
  })
}

test "a file's arrival is still told after more keys, a printing or a quick exit" with scenarios {
  scenarios.run(main, autostart: false, () => {
    program = start_with_saved_gown()
    write_file("gown/pattern.json", "first")
    press(program, "wp", "Wrote")
    press(program, "\t", "Corner 2")
    expect screen(program).contains("{replaced} earlier/1.")

    write_file("gown/pattern.json", "second")
    program.type_text("wq")
    expect program.wait_for_exit(1s) == 0 and earlier_copy(2) == "second"
    expect program.terminal_output().trim().ends_with("{replaced} earlier/2.")
  })
}

fn other_garment() -> Text { folder.to_json(fixtures.sewn_panels()) }

test "a file that arrives after the last change is kept, and the work is saved again"
    with scenarios {
  scenarios.run(main, autostart: false, () => {
    program = start_with_saved_gown()
    write_file("gown/pattern.json", other_garment())
    if each(false, true) {
      press_and_read(program, "P", "Wrote size-2000-g.pdf")
      expect saved_gown() == example.gown() and screen(program).contains("{replaced} earlier/1.")
    }

    (way, code) = each(("q", 0), ("\x03", 130), ("signal", 143))
    if way == "signal" { program.signal(:term) } else { program.type_text(way) }
    expect program.wait_for_exit(6s) == code and saved_gown() == example.gown()
    expect earlier_copy(1) == other_garment() and earlier_copy(2) is none
    expect program.terminal_output().trim().ends_with("{replaced} earlier/1.")
  })
}

test "a deleted pattern is saved again, but a run that changes nothing leaves the file alone"
    with scenarios {
  scenarios.run(main, autostart: false, () => {
    first = start_with_saved_gown()
    scenarios.remove_file("gown/pattern.json")
    first.type_text("q")
    expect first.wait_for_exit(1s) == 0 and saved_gown() == example.gown()

    second = start()
    press(second, "", "Sleeve")
    write_file("gown/pattern.json", other_garment())
    press_and_read(second, "P", "Wrote size-2000-g.pdf")
    second.type_text("q")
    expect second.wait_for_exit(1s) == 0 and read_file("gown/pattern.json") == other_garment()
    main_host().edit_disk(disk => { expect not disk.is_folder("gown/earlier") })
  })
}

test "a full disk at the end is reported just if the saved pattern has gone" with scenarios {
  scenarios.run(main, autostart: false, () => {
    (program, is_replaced) = (start_with_saved_gown(), each(false, true))
    if is_replaced { write_file("gown/pattern.json", other_garment()) }
    before = read_file("gown/pattern.json")
    main_host().edit_disk(disk => disk.free_bytes = 0)
    program.type_text("q")
    expect program.wait_for_exit(1s) == if is_replaced { 1 } else { 0 }
    expect program.terminal_output().contains(`"name": "Sleeve"`) == is_replaced
    expect read_file("gown/pattern.json") == before
  })
}

test "if the copy can't be made, the file is left alone and the save fails" with scenarios {
  scenarios.run(main, autostart: false, () => {
    visit("gown", "e")
    yesterday = read_file("gown/pattern.json")
    write_file("gown/earlier", "a plain file")
    program = start()
    press(program, "X", "Not saved")
    program.type_text("q")
    expect program.wait_for_exit(1s) == 1 and program.terminal_output().contains(`"name": "Sleeve"`)
    expect read_file("gown/pattern.json") == yesterday
      and read_file("gown/earlier") == "a plain file"
  })
}

// Makes a change, which the disk may keep from being saved for a second, at any step of the save.
fn change_margin(program: HostProcess, margin: Int, edit rng: random.Rng) {
  (trouble, steps) = (rng.below(5), rng.below(14))
  main_host().edit_disk(disk => match trouble {
    0 => disk.free_bytes = steps * 1500
    1 => disk.syncs_before_failure = steps
    2 => disk.failing_changes = [steps]
    else => {}
  })

  program.type_text("M{margin}\r")
  _ = tasks.sleep(1s)
  main_host().edit_disk(disk => {
    disk.free_bytes = 1 << 30
    disk.syncs_before_failure = none
    disk.failing_changes = []
  })

  _ = tasks.sleep(1s)
  expect saved_gown()?.sewing.usual_margin == Mm(margin)
}

test "whatever arrives and however saves fail, just the files that a run didn't write are kept, once each"
    with scenarios {
  set_time_limit(120s)
  scenarios.run(main, autostart: false, () => {
    var rng = random.new(u64(each(0..20))), program = start()
    var copies = List<Text>(), is_own = false, has_arrived = false, last_arrival: Int? = none
    var has_saved = false
    for step in 0..30 {
      _ = tasks.sleep(100ms)
      before = read_file("gown/pattern.json")
      match rng.below(8) {
        0 | 1 => {
          arrivals = ["", "notes {step}", folder.to_json(example.gown())] + copies
          arrival = arrivals[rng.below(arrivals.size)]
          if arrival == before { continue }
          write_file("gown/pattern.json", arrival)
          (is_own, has_arrived) = (false, true)
        }
        2 => if before is not none { scenarios.remove_file("gown/pattern.json") }
        3 | 4 => if has_saved or before is none or saved_gown() is not none {
          program.type_text("q")
          expect program.wait_for_exit(1s) == 0
          if before is some(lost) and has_saved and not is_own { copies.push(lost) }
          program = start()
          (is_own, has_arrived, last_arrival, has_saved) = (false, false, none, false)
        }
        else => {
          change_margin(program, 10 + step, edit rng)
          if before is some(lost) and not is_own {
            copies.push(lost)
            if has_arrived { last_arrival = copies.size }
          }

          (is_own, has_saved) = (true, true)
          told = if last_arrival is some(number) {
            "{replaced} earlier/{number}."
          } else {
            replaced
          }

          expect screen(program).contains(told) == (last_arrival is not none)
        }
      }

      for i in 0..=copies.size { expect earlier_copy(i + 1) == copies.get(i) }
    }
  })
}

test "whatever happens to the file, a changed pattern is in it after printing and at every exit"
    with scenarios {
  set_time_limit(120s)
  scenarios.run(main, autostart: false, () => {
    var rng = random.new(u64(each(0..30))), hat = Pattern.new()
    hat.add_piece("Hat", fixtures.points("0 0; 60 0; 30 70"))
    var wanted: Text? = folder.to_json(hat), is_changed = false
    write_file("gown/pattern.json", folder.to_json(hat))
    program = start()
    press(program, "", "Hat")
    for step in 0..1 + rng.below(8) {
      match rng.below(4) {
        0 => {
          write_file("gown/pattern.json", "notes {step}")
          if not is_changed { wanted = "notes {step}" }
        }
        1 => if read_file("gown/pattern.json") is not none {
          scenarios.remove_file("gown/pattern.json")
          if not is_changed { wanted = none }
        }
        2 => {
          press(program, "M{10 + step}\r", "Margin {10 + step} mm")
          hat.set_usual_margin(Mm(10 + step))
          (wanted, is_changed) = (folder.to_json(hat), true)
          if rng.chance(0.7) { _ = tasks.sleep(1s) }
        }
        else => {
          program.type_text("p")
          _ = tasks.sleep(100ms)
          expect read_file("gown/pattern.json") == wanted
        }
      }
    }

    match rng.below(3) {
      0 => program.type_text("q")
      1 => program.type_text("\x03")
      else => program.signal(:term)
    }

    expect program.wait_for_exit(6s) is 0 | 130 | 143
    expect read_file("gown/pattern.json") == wanted
  })
}
