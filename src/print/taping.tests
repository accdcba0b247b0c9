// Reads a PDF as a printer would, and tapes its pages together as their labels say to, for the
// tests to measure. It shares no code with the writer. Everything is in millimeters of paper.
import /src/path { Bounds, Vec, vec }

pub type Kind = cut | stitch | light | filled
pub data Line { kind: Kind, points: List<Vec> }
pub data Words { text: Text, start: Vec, heading: Vec, height: F64, is_bold: Bool }
pub data Marks { lines: List<Line> = [], words: List<Words> = [] }

// Helvetica's letters are about this wide on average.
pub fn Words.end(self) -> Vec {
  @start + @heading * (F64(@text.char_count()) * @height * 0.56)
}

pub fn Words.middle(self) -> Vec { @start.mix(@end(), 0.5) }

// Half way up its capitals, over the middle of its baseline.
pub fn Words.center(self) -> Vec { @middle() + @heading.perpendicular() * (@height * 0.35) }

// A label's room is its length in average letters, from its tails to a whole height over its
// baseline. That's taller than its ink, so two whose rooms overlap are at least hard to tell apart.
pub fn Words.room_overlaps(self, other: Words) -> Bool {
  @reaches_into_room_of(other) or other.reaches_into_room_of(self)
}

// It tries a grid of places all over this one's room.
fn Words.reaches_into_room_of(self, other: Words) -> Bool {
  steps = @text.char_count() * 4
  for step in 0..=steps {
    for rise in [-0.2, 0.1, 0.4, 0.7, 1.0] {
      at = @start.mix(@end(), F64(step) / F64(steps)) + @heading.perpendicular() * (@height * rise)
      (across, up) = (other.heading.dot(at - other.start), other.heading.cross(at - other.start))
      is_beside = 0.0 < across < (other.end() - other.start).length()
      if is_beside and -0.2 < up / other.height < 1.0 { return true }
    }
  }

  false
}

// Helvetica's letters, by their widths in thousandths of its height, regular and then bold.
const letter_widths: List<(Text, Int, Int)> = [
  ("ijl", 222, 278),
  (" ,./I·", 278, 278),
  ("!ft", 278, 333),
  ("-", 333, 333),
  ("r", 333, 389),
  ("z", 500, 500),
  ("Jcksvxy", 500, 556),
  ("0123456789ae", 556, 556),
  ("Lbdghnopqu", 556, 611),
  ("FTZ", 611, 611),
  ("EPSVXY", 667, 667),
  ("ABK", 667, 722),
  ("CDHNRU", 722, 722),
  ("w", 722, 778),
  ("GOQ", 778, 778),
  ("M", 833, 833),
  ("m", 833, 889),
  ("%", 889, 889),
  ("W", 944, 944),
]

// The corners of what a printer would ink, from its tails to the tops of its capitals.
pub fn Words.ink(self) -> List<Vec> {
  var thousandths = 0
  for char in @text.chars {
    row = letter_widths.first_where(each => each.0.contains("{char}")) else panic("{char} is new")
    thousandths += if @is_bold { row.2 } else { row.1 }
  }

  (along, up) =
    (@heading * (@height * F64(thousandths) / 1000.0), @heading.perpendicular() * @height)
  [@start - up * 0.2, @start + along - up * 0.2, @start + along + up * 0.7, @start + up * 0.7]
}

// Both run counterclockwise. A PDF's numbers are rounded, so touching doesn't count.
fn is_beyond_a_side(box: [Vec], other: [Vec]) -> Bool {
  [0, 1, 2, 3].any(i => {
    side = (box[(i + 1) % 4] - box[i]).normalize_or_zero()
    other.all(at => side.cross(at - box[i]) < 0.02)
  })
}

pub fn Words.ink_overlaps(self, other: Words) -> Bool {
  (one, another) = (@ink(), other.ink())
  not is_beyond_a_side(one, another) and not is_beyond_a_side(another, one)
}

// A page has marks of its own, and shows the part of a figure that's inside its window.
pub data Page { paper: Vec, marks: Marks, window: Bounds, figure: Text, figure_frame: Frame }

pub fn Page.warnings(self) -> List<Text> {
  @marks.words.map(words => words.text).filter(text => text.starts_with("CHECK"))
}

// From a drawing's units to the paper.
pub data Frame { scale: F64, origin: Vec }

fn Frame.of(self, x: F64, y: F64) -> Vec { @origin + vec(x, y) * @scale }

const whole_page = Frame { scale: 25.4 / 72.0, origin: vec(0.0, 0.0) }

fn between(text: Str, before: Str, after: Str) -> Text {
  (_, some(rest)) = text.cut_text(before) else panic("there's no {before}")
  rest.cut_text(after).0
}

fn numbers(text: Str) -> List<F64> { text.words().filter_map(word => word.to_float()) }

fn object(pdf: Str, number: Str) -> Text { between(pdf, "\n{number} 0 obj\n", "\nendobj") }

fn linked(pdf: Str, body: Str, key: Str) -> Text { object(pdf, between(body, "{key} ", " 0 R")) }

fn read_words(line: Str, frame: Frame) -> Words {
  [height, a, b, c, d, x, y] = numbers(line.cut('(').0) else panic("{line} isn't lettering")
  expect (vec(a, b).length() - 1.0).abs() < 0.002 and vec(c, d) == vec(-b, a)
  text = between(line, "(", ") Tj").replace(`\267`, "·")
  is_bold = line.starts_with("BT /Bold ")
  Words { text, start: frame.of(x, y), heading: vec(a, b), height: height * frame.scale, is_bold }
}

// Follows a stream's operators, and stops at any that it doesn't know.
fn paint(body: Str, start: Frame) -> Page {
  none_yet = Bounds { low: vec(0.0, 0.0), high: vec(0.0, 0.0) }
  var page = Page {
    paper: vec(0.0, 0.0),
    marks: Marks {},
    window: none_yet,
    figure: "",
    figure_frame: start,
  }

  var frame = start, kept = start, kind = Kind.light, points = List<Vec>(), given = List<F64>()
  for line in between(body, "stream\n", "\nendstream").lines() {
    if line.starts_with("BT ") {
      page.marks.words.push(read_words(line, frame))
      continue
    }

    for word in line.words() {
      if word.to_float() is some(number) {
        given.push(number)
        continue
      }

      match word {
        "q" => kept = frame
        "Q" => frame = kept
        "cm" => {
          expect given[0] == given[3] and given[1] == 0.0 and given[2] == 0.0
          frame = Frame { scale: frame.scale * given[0], origin: frame.of(given[4], given[5]) }
        }
        "re" => page.window = Bounds {
          low: frame.of(given[0], given[1]),
          high: frame.of(given[0] + given[2], given[1] + given[3]),
        }
        "Do" => page.figure_frame = frame
        "w" => kind = if given[0] > 0.4 {
          :cut
        } else if line.contains("[]") {
          :light
        } else {
          :stitch
        }
        "m" | "l" => {
          expect points.is_empty() == (word == "m")
          points.push(frame.of(given[0], given[1]))
        }
        "S" => page.marks.lines.push(Line { kind, points: replace(edit points, []) })
        "f" => page.marks.lines.push(Line { kind: :filled, points: replace(edit points, []) })
        "W" | "n" | "j" | "d" | "[]" | "[2" | "1]" => {}
        else => {
          expect word.starts_with("/") and page.figure.is_empty()
          page.figure = word
        }
      }

      given.clear()
    }
  }

  page
}

pub fn read_pages(pdf: Str) -> List<Page> {
  kids = between(linked(pdf, object(pdf, between(pdf, "/Root ", " ")), "/Pages"), "/Kids [", "]")
  kids.split_text(" 0 R").filter(kid => not kid.is_blank()).map(kid => {
    body = object(pdf, kid.trim())
    media = numbers(between(body, "/MediaBox [0 0 ", "]"))
    page = paint(linked(pdf, body, "/Contents"), whole_page)
    figure = linked(pdf, linked(pdf, body, "/Resources"), page.figure)
    Page { ..page, paper: whole_page.of(media[0], media[1]), figure }
  })
}

// A side of a page, and the page that its label says to tape it to.
data Join { neighbor: Size, side: Bounds }

fn Page.joins(self) -> List<Join> {
  sides = @marks.lines.filter(line => line.points.size == 2).map(line => Bounds.around(line.points))
  @marks.words.filter_map(words => {
    number = try (try words.text.strip_prefix("Tape this line to page ")).to_int()
    side = try sides.min_by(each => (each.center() - words.middle()).length())
    Join { neighbor: number - 1, side }
  })
}

// Pages that are taped together, and all that's drawn across them.
pub data Sheet { page_count: Size, area: Bounds, marks: Marks }

fn is_near(one: Vec, other: Vec) -> Bool { (one - other).length() < 0.005 }

pub fn is_inside(box: Bounds, at: Vec) -> Bool {
  box.low.x <= at.x <= box.high.x and box.low.y <= at.y <= box.high.y
}

pub fn overlap(one: Bounds, other: Bounds) -> Bool {
  shared = one.high.min(other.high) - one.low.max(other.low)
  shared.x > 0.005 and shared.y > 0.005
}

// How far each page that's joined to the first is moved from it, once all their lines are taped.
fn lay_out(pages: [Page], first: Size) -> Map<Size, Vec> {
  var shifts = Map.of_pairs([(first, vec(0.0, 0.0))]), waiting: List<Size> = [first]
  while waiting.pop() is some(index) {
    for join in pages[index].joins() {
      [back] = pages[join.neighbor].joins().filter(each => each.neighbor == index)
        else panic("page {join.neighbor + 1} doesn't name page {index + 1}")
      shift = shifts[index] + join.side.low - back.side.low
      if not shifts.has(join.neighbor) { waiting.push(join.neighbor) }
      expect is_near(shifts.get_or_insert(join.neighbor, shift), shift)
      expect is_near(join.side.size(), back.side.size())
    }
  }

  shifts
}

// Each line has to carry on across every join, with no gap or overlap, and none may be cut off.
fn tape_sheet(pages: [Page], shifts: Map<Size, Vec>, first: Page) -> Sheet {
  var windows = List<Bounds>(), covered = 0.0
  frame = first.figure_frame
  for index, shift in shifts {
    page = pages[index]
    expect page.figure == first.figure and page.figure_frame.scale == frame.scale
    expect is_near(page.figure_frame.origin + shift, frame.origin)
    window = Bounds { low: page.window.low + shift, high: page.window.high + shift }
    expect not windows.any(other => overlap(window, other))
    windows.push(window)
    covered += window.size().x * window.size().y
  }

  area = Bounds.around(windows.flat_map(window => [window.low, window.high]))
  expect (area.size().x * area.size().y - covered).abs() < 1.0

  box = numbers(between(first.figure, "/BBox [", "]"))
  expect is_near(frame.of(box[0], box[1]), area.low)
    and is_near(frame.of(box[2], box[3]), area.high)
  marks = paint(first.figure, frame).marks
  expect marks.lines.all(line => line.points.all(at => is_inside(area, at)))
  Sheet { page_count: shifts.size, area, marks }
}

pub fn tape_together(pages: [Page]) -> List<Sheet> {
  var sheets = List<Sheet>(), taped = Set<Size>()
  for index, page in pages {
    if taped.has(index) { continue }
    shifts = lay_out(pages, index)
    taped.extend(shifts.keys())
    sheets.push(tape_sheet(pages, shifts, page))
  }

  sheets
}
