// The folder that holds one garment: its pattern, copies of earlier ones, and a PDF for each size
// that has been printed.
import big { Nat }
import io
import json
import ./pattern { Pattern }
import ./print/pages

const pattern_file = "pattern.json"

// What one run knows about pattern.json, to tell its own work from anyone else's.
pub type History {
  // The file as it was opened, until this run has saved over it.
  opened: List<u8>? = none,
  // What this run wrote and may still be there. A save that fails may leave either version.
  written: List<List<u8>> = [],
  // The number that was taken for a copy, until the file that it's of has been saved over.
  copy_number: Nat? = none,
  // Where each file that arrived during the run is kept, as in "earlier/2".
  pub readonly arrivals: List<Text> = [],
}

pub fn History.has_saved(self) -> Bool { not @written.is_empty() }

// A file that can't be read is a failure and never a missing one, which a save would write over.
fn read(folder: Path) -> List<u8>? {
  claim if succeeds and result is none { io.read failed io.Error { reason: :missing, .. } }
  claim if succeeds and result is some(bytes) {
    any io.read(_, _) returned found { found == bytes }
  }

  io.read("{folder}/{pattern_file}") catch io.Error { reason: :missing, .. } { return none }
}

// There's no pattern if nothing has been saved yet.
pub fn load(folder: Path) -> (Pattern?, History) {
  claim if succeeds and result.0 is none { io.read failed io.Error { reason: :missing, .. } }
  claim if succeeds { result.1.written.is_empty() }

  opened = read(folder) else return (none, History {})
  (json.decode_saved<Pattern>(opened), History { opened })
}

pub fn to_json(garment: Pattern) -> Text { json.pretty(json.encode(garment)) + "\n" }

// Whether the file is just what saving this pattern would write.
pub fn holds(folder: Path, garment: Pattern) -> Bool {
  read(folder) == to_json(garment).into_bytes()
}

pub fn save(folder: Path, garment: Pattern, edit history: History) {
  // The file is saved over only if it was found to be missing or this run's own, or has been
  // copied.
  claim before save_over(_, _) {
    any read(from) returned found {
      from == folder and match found {
        none => true
        some(bytes) => (old history.written).has(bytes) or keep_copy(bytes: bytes) returned _
      }
    }
  }

  claim every bytes in history.written {
    (old history.written).has(bytes) or save_over(bytes: bytes) called
  }

  claim if succeeds { history.has_saved() }
  claim never uses files except [files.read, keep_copy, save_over]

  found = read(folder)
  history.written.retain(bytes => bytes == found)
  if found is some(bytes) and history.written.is_empty() {
    place = "earlier/{keep_copy(folder, bytes, edit history.copy_number)}"
    if found != history.opened { history.arrivals.push_unique(place) }
  }

  bytes = to_json(garment).into_bytes()
  history.written.push(bytes)
  save_over(folder, bytes)
  history = History { written: [bytes], arrivals: history.arrivals }
}

fn save_over(folder: Path, bytes: [u8]) { io.save("{folder}/{pattern_file}", bytes) }

// Returns the copy's number. `taken` is the one from the last try, so that a save that's tried
// again and again makes only one copy.
fn keep_copy(folder: Path, bytes: [u8], edit taken: Nat?) -> Nat {
  claim if succeeds {
    (any io.save(_, copied, _) returned _ { copied == bytes } and io.rename_new returned _)
      or any read(_) returned found { found == bytes }
  }

  earlier: Path = "{folder}/earlier"
  if taken is some(number) and read("{earlier}/{number}") == bytes {
    io.sync_parent("{earlier}/{number}")
    return number
  }

  // The copy gets its number only once it's whole, so a failure leaves no empty garment.
  number = next_number(earlier)
  unfinished: Path = "{earlier}/.unfinished"
  io.make_folders(unfinished)
  io.save("{unfinished}/{pattern_file}", bytes)
  taken = number
  io.rename_new(unfinished, "{earlier}/{number}")
  number
}

fn next_number(earlier: Path) -> Nat {
  names = io.list_names(earlier) catch io.Error { reason: :missing, .. } { [] }
  var highest = Nat.zero()
  for number in names.filter_map(name => Nat.parse_decimal(name)) {
    if number.compare(highest) > 0 { highest = number }
  }

  highest.add(Nat.from_u64(1))
}

pub data Printed { file: Text, page_count: Size }

fn pdf_file(size: Str) -> Text { "size-{pattern.file_word(size)}.pdf" }

pub fn has_pdf(folder: Path, size: Str) -> Bool {
  io.stat("{folder}/{pdf_file(size)}")?.kind == :file
}

pub fn print_size(folder: Path, garment: Pattern, size: Size) -> Printed {
  claim before io.save(_, _, _) { pages.print(size: size) returned _ }
  claim never uses files except [io.save]

  printout = pages.print(garment, title(folder), size)
  file = pdf_file(garment.sizes[size])
  io.save("{folder}/{file}", printout.pdf)
  Printed { file, page_count: printout.page_count }
}

// A garment is called after its folder, if the path names it.
fn title(folder: Path) -> Text {
  path = folder.display()
  path.split('/').filter(name => name is not "" | "." | "..").last() else "Pattern"
}
