// Just enough of PDF for lines and labels. Everything is in millimeters, with y upward.
import /src/path { Bounds, Vec }
import ./helvetica

const points_per_mm = 72.0 / 25.4

pub table Pen | operators: Str {
  heavy       | "0.45 w [] 0 d"
  light       | "0.2 w [] 0 d"
  dashed      | "0.2 w [2 1] 0 d"
}

pub table Font | resource: Str {
  regular      | "/Regular"
  bold         | "/Bold"
}

pub type Drawing { content: Text = "" }

pub fn Drawing.new() -> Drawing { Drawing {} }

fn pair(at: Vec) -> Text { "{at.x.to_fixed(3)} {at.y.to_fixed(3)}" }

fn Drawing.trace_line(edit self, points: [Vec]) {
  for i, at in points {
    @content.add("{pair(at)} {if i == 0 { "m" } else { "l" }}\n")
  }
}

pub fn Drawing.stroke(edit self, points: [Vec], pen: Pen) {
  @content.add("{pen.operators}\n")
  @trace_line(points)
  @content.add("S\n")
}

pub fn Drawing.fill(edit self, ring: [Vec]) {
  @trace_line(ring)
  @content.add("f\n")
}

// `heading` is the unit vector along the baseline.
pub data Lettering { height: F64, font: Font = :regular, heading: Vec = path.vec(1.0, 0.0) }

// In heights of the type. It's about the average of Helvetica's letters.
const letter_width = 0.56

// Text is fitted and centered as if its letters were all equally wide. `ink` has what it really
// covers.
pub fn nominal_width(text: Str, height: F64) -> F64 {
  F64(text.char_count()) * height * letter_width
}

// Writes text whose baseline starts at this place.
pub fn Drawing.write(edit self, at: Vec, text: Str, lettering: Lettering) {
  matrix = "{pair(lettering.heading)} {pair(-path.right_of(lettering.heading))} {pair(at)}"
  font = "{lettering.font.resource} {lettering.height.to_fixed(2)}"
  @content.add("BT {font} Tf {matrix} Tm ({escaped(text)}) Tj ET\n")
}

// In heights of the type.
const baseline_drop = 0.35

pub fn Drawing.write_centered(edit self, center: Vec, text: Str, lettering: Lettering) {
  back = lettering.heading * (nominal_width(text, lettering.height) / 2.0)
  down = path.right_of(lettering.heading) * (lettering.height * baseline_drop)
  @write(center - back + down, text, lettering)
}

// What `write_centered` really covers, from its center, with x along the baseline.
pub fn ink(text: Str, lettering: Lettering) -> Bounds {
  start = path.vec(-nominal_width(text, 1.0) / 2.0, -baseline_drop)
  low = start - path.vec(0.0, helvetica.descent)
  high = start + path.vec(helvetica.ink_width(text, lettering.font), helvetica.ascent(text))
  Bounds { low: low * lettering.height, high: high * lettering.height }
}

// PDF's built-in fonts have only the letters of western Europe, so any other becomes "?".
fn escaped(text: Str) -> Text {
  var written = ""
  for char in text.chars {
    match char {
      '(' | ')' | '\\' => written.add("\\{char}")
      ' '..='~' => written.push_char(char)
      '\u{a0}'..='ÿ' => written.add("\\{Int(char).to_radix(8, 3)}")
      '‘' | '’' => written.add("'")
      '–' | '—' => written.add("-")
      else => written.add("?")
    }
  }

  written
}

// Shows, inside `window`, one of the document's figures with its origin moved to `origin`.
pub fn Drawing.show_figure(edit self, figure: Size, origin: Vec, window: Bounds) {
  @content.add("q {pair(window.low)} {pair(window.size())} re W n\n")
  @content.add("1 0 0 1 {pair(origin)} cm /Figure{figure} Do Q\n")
}

// A drawing that's stored once, however many pages show a part of it.
pub data Figure { size: Vec, drawing: Drawing }

const catalog = "<< /Type /Catalog /Pages 2 0 R /ViewerPreferences << /PrintScaling /None >> >>"

fn font(name: Str) -> Text {
  "<< /Type /Font /Subtype /Type1 /BaseFont /{name} /Encoding /WinAnsiEncoding >>"
}

const fonts = "/Font << /Regular 4 0 R /Bold 5 0 R >>"

fn stream(entries: Str, content: Str) -> Text {
  "<< {entries} /Length {content.size} >>\nstream\n{content}\nendstream"
}

// Objects are numbered from 1: the catalog, the list of pages, the pages' resources and two fonts,
// then each figure, and then each page followed by its content.
pub fn document(paper: Vec, figures: [Figure], pages: [Drawing]) -> Text {
  first_figure = 6
  first_page = first_figure + figures.size
  kids = List.filled_by(pages.size, i => "{first_page + 2 * i} 0 R").join(" ")
  names = List.filled_by(figures.size, i => "/Figure{i} {first_figure + i} 0 R").join(" ")
  var objects: List<Text> = [
    catalog,
    "<< /Type /Pages /Kids [{kids}] /Count {pages.size} >>",
    "<< {fonts} /XObject << {names} >> >>",
    font("Helvetica"),
    font("Helvetica-Bold"),
  ]
  for figure in figures {
    entries =
      "/Type /XObject /Subtype /Form /BBox [0 0 {pair(figure.size)}] /Resources << {fonts} >>"
    objects.push(stream(entries, figure.drawing.content))
  }

  scale = points_per_mm.to_fixed(7)
  media = "/MediaBox [0 0 {pair(paper * points_per_mm)}]"
  for page in pages {
    objects.push(
      "<< /Type /Page /Parent 2 0 R {media} /Resources 3 0 R /Contents {objects.size + 2} 0 R >>"
    )
    objects.push(stream("", "{scale} 0 0 {scale} 0 0 cm 1 j\n{page.content}"))
  }

  numbered(objects)
}

// The whole file, with the table that says where each object starts.
fn numbered(objects: [Text]) -> Text {
  var file = "%PDF-1.6\n", index = "xref\n0 {objects.size + 1}\n0000000000 65535 f \n"
  for i, object in objects {
    index.add("{file.size.zero_pad(10)} 00000 n \n")
    file.add("{i + 1} 0 obj\n{object}\nendobj\n")
  }

  "{file}{index}trailer\n<< /Size {objects.size + 1} /Root 1 0 R >>\nstartxref\n{file.size}\n%%EOF\n"
}
