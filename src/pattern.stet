// A whole garment, and every change that can be made to it.
import unicode
import ./curve { Curve }
import ./piece { Corner, EdgeId, End, Name, Piece }
import ./refusal { Refusal }
import ./units { Point, Shift }

// A corner, or the edge that leaves it, by its position in the pattern.
pub data Spot { piece: Size, corner: Size }

pub type Pattern {
  // Smallest first.
  pub readonly sizes: List<Name> = ["500 g", "1000 g", "1500 g", "2000 g"],
  // The size that's drawn, which stays as it is when a corner is graded.
  pub readonly base: Size = 2,
  pub readonly pieces: List<Piece> = [],
} where base < sizes.size, "the base has to be one of the sizes"

pub fn Pattern.new() -> Pattern { Pattern {} }

pub fn Pattern.corner(self, spot: Spot) -> read Corner { @pieces[spot.piece].corners[spot.corner] }

fn edge_ids(pieces: [Piece]) -> List<EdgeId> {
  pieces.flat_map(each => each.corners.map(corner => corner.edge))
}

fn Pattern.unused_edge_ids(self, count: Size) -> List<EdgeId> {
  used = Set.of(edge_ids(@pieces))
  var unused = List<EdgeId>(), number = 0
  while unused.size < count {
    number += 1
    if not used.has(EdgeId(number)) { unused.push(EdgeId(number)) }
  }

  unused
}

// The new piece has straight edges, and is the same in every size.
pub fn Pattern.add_piece(edit self, name: Name, points: [Point]) {
  if points.size < 3 { fail Refusal.too_few_corners }
  edges = @unused_edge_ids(points.size)
  corners = List.filled_by(points.size, i => Corner {
    places: List.filled(@sizes.size, points[i]),
    edge: edges[i],
  })

  @pieces.push(Piece { name, corners })
}

pub fn Pattern.rename_piece(edit self, index: Size, name: Name) { @pieces[index].name = name }

pub fn Pattern.remove_piece(edit self, index: Size) { _ = @pieces.remove(index) }

pub fn Pattern.move_corner(edit self, spot: Spot, shift: Shift) {
  @pieces[spot.piece].corners[spot.corner].move_by(shift)
}

// With none, the edge is made straight.
pub fn Pattern.set_curve(edit self, spot: Spot, shape: Curve?) {
  @pieces[spot.piece].corners[spot.corner].curve = shape
}

pub fn Pattern.split_edge(edit self, spot: Spot) {
  new_edge = @unused_edge_ids(1)[0]
  @pieces[spot.piece].split_edge(spot.corner, @base, new_edge)
}

pub fn Pattern.remove_corner(edit self, spot: Spot) {
  @pieces[spot.piece].remove_corner(spot.corner)
}

// Sets how far a corner moves from one size to the next: at one step, or with none at all of them.
pub fn Pattern.grade(edit self, spot: Spot, only_step: Size?, shift: Shift) {
  edit corner = @pieces[spot.piece].corners[spot.corner]
  growth = List.filled_by(corner.places.size - 1, step => {
    if only_step is none or only_step == step { shift } else { corner.growth(step) }
  })

  corner.grade(@base, growth)
}

// A size's name with all that a file's name can't safely hold left out, as in "1.5-kg".
pub fn file_word(size: Str) -> Text {
  var spaced = ""
  for char in unicode.lower(size).chars {
    spaced.push_char(
      if unicode.is_letter(char) or char.is_digit() or char == '.' { char } else { ' ' }
    )
  }

  spaced.words().list().join("-")
}

// Two sizes with the same file word would be printed over each other.
fn Pattern.size_named(self, name: Str) -> Size? {
  @sizes.find_where(size => file_word(size) == file_word(name))
}

pub fn Pattern.add_size(edit self, end: End, name: Name) {
  if @size_named(name) is not none { fail Refusal.size_name_taken }
  var pieces = copy @pieces
  for edit each in pieces {
    for edit corner in each.corners { corner.extend(end) }
  }

  self = match end {
    :smallest => Pattern { ..self, pieces, sizes: [name] + @sizes, base: @base + 1 }
    :largest => Pattern { ..self, pieces, sizes: @sizes + [name] }
  }
}

pub fn Pattern.rename_size(edit self, size: Size, name: Name) {
  if @size_named(name) is some(holder) and holder != size { fail Refusal.size_name_taken }
  @sizes[size] = name
}

// The other sizes keep their shapes.
pub fn Pattern.remove_size(edit self, size: Size) {
  if size == @base { fail Refusal.removes_base }
  var sizes = copy @sizes, pieces = copy @pieces
  _ = sizes.remove(size)
  for edit each in pieces {
    for edit corner in each.corners { _ = corner.places.remove(size) }
  }

  self = Pattern { ..self, sizes, pieces, base: if size < @base { @base - 1 } else { @base } }
}

pub fn Pattern.set_base(edit self, size: Size) { @base = size }
