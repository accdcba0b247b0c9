// The folder that holds one garment: its pattern, and a PDF for each size that has been printed.
import io
import json
import ./pattern { Pattern }
import ./print/pages

const pattern_file = "pattern.json"

// Returns none if nothing has been saved yet. A file that can't be read is a failure and never an
// empty pattern, which the next save would write over it.
pub fn load(folder: Path) -> Pattern? {
  claim if succeeds and result is none { io.read failed io.Error { reason: :missing, .. } }

  saved = io.read("{folder}/{pattern_file}") catch io.Error { reason: :missing, .. } { return none }
  json.decode_saved<Pattern>(saved)
}

pub fn to_json(garment: Pattern) -> Text { json.pretty(json.encode(garment)) + "\n" }

pub fn save(folder: Path, garment: Pattern) { io.save("{folder}/{pattern_file}", to_json(garment)) }

pub data Printed { file: Text, page_count: Size }

fn pdf_file(size: Str) -> Text { "size-{pattern.file_word(size)}.pdf" }

pub fn has_pdf(folder: Path, size: Str) -> Bool {
  io.stat("{folder}/{pdf_file(size)}")?.kind == :file
}

pub fn print_size(folder: Path, garment: Pattern, size: Size) -> Printed {
  claim before io.save(_, _, _) { pages.print(size: size) returned _ }
  claim never uses files except [io.save]

  printout = pages.print(garment, title(folder), size)
  file = pdf_file(garment.sizes[size])
  io.save("{folder}/{file}", printout.pdf)
  Printed { file, page_count: printout.page_count }
}

// A garment is called after its folder, if the path names it.
fn title(folder: Path) -> Text {
  path = folder.display()
  path.split('/').filter(name => name is not "" | "." | "..").last() else "Pattern"
}
