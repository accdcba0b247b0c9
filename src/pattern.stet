// A whole garment, and every change that can be made to it.
import ./piece { Corner, EdgeId, Name, Piece }
import ./refusal { Refusal }
import ./units { Point, Shift }

// A corner, or the edge that leaves it, by its position in the pattern.
pub data Spot { piece: Size, corner: Size }

pub type Pattern {
  // Smallest first.
  pub readonly sizes: List<Name> = ["500 g", "1000 g", "1500 g", "2000 g"],
  // The size that's drawn, which stays as it is when a corner is graded.
  pub readonly base: Size = 2,
  pub readonly pieces: List<Piece> = [],
}

pub fn Pattern.new() -> Pattern { Pattern {} }

pub fn Pattern.corner(self, spot: Spot) -> read Corner { @pieces[spot.piece].corners[spot.corner] }

fn edge_ids(pieces: [Piece]) -> List<EdgeId> {
  pieces.flat_map(each => each.corners.map(corner => corner.edge))
}

fn Pattern.unused_edge_ids(self, count: Size) -> List<EdgeId> {
  used = Set.of(edge_ids(@pieces))
  var unused = List<EdgeId>(), number = 0
  while unused.size < count {
    number += 1
    if not used.has(EdgeId(number)) { unused.push(EdgeId(number)) }
  }

  unused
}

// The new piece has straight edges, and is the same in every size.
pub fn Pattern.add_piece(edit self, name: Name, points: [Point]) {
  if points.size < 3 { fail Refusal.too_few_corners }
  edges = @unused_edge_ids(points.size)
  corners = List.filled_by(points.size, i => Corner {
    places: List.filled(@sizes.size, points[i]),
    edge: edges[i],
  })

  @pieces.push(Piece { name, corners })
}

pub fn Pattern.rename_piece(edit self, index: Size, name: Name) { @pieces[index].name = name }

pub fn Pattern.remove_piece(edit self, index: Size) { _ = @pieces.remove(index) }

pub fn Pattern.move_corner(edit self, spot: Spot, shift: Shift) {
  @pieces[spot.piece].corners[spot.corner].move_by(shift)
}
