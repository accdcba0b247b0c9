// The state of the editor. It knows nothing about the terminal or the disk.
import /src/findings { SizeFindings }
import /src/pattern { Pattern, Spot }
import /src/piece { Piece }

pub type App {
  pub readonly garment: Pattern,
  // What's wrong with `garment`, for each size.
  pub readonly found: Frozen<List<SizeFindings>>,
  // The selected corner, and the edge that leaves it. It means nothing while there are no pieces.
  pub readonly spot: Spot = Spot { piece: 0, corner: 0 },
  // The size that's shown.
  pub readonly size: Size,
  pub shows_all_sizes: Bool = false,
  pub is_close_up: Bool = false,
}

pub fn App.new(garment: Pattern) -> App {
  App { garment, found: Frozen.of(findings.by_size(garment)), size: garment.base }
}

pub fn App.piece(self) -> read Piece? { @garment.pieces.get(@spot.piece) }

pub fn App.step_corner(edit self, step: Int) {
  count = (@piece() else return).corners.size
  @spot.corner = (@spot.corner + step).floor_mod(count)
}

pub fn App.step_piece(edit self, step: Int) {
  if @garment.pieces.is_empty() { return }
  @spot = Spot { piece: (@spot.piece + step).floor_mod(@garment.pieces.size), corner: 0 }
}

pub fn App.step_size(edit self, step: Int) { @size = (@size + step).floor_mod(@garment.sizes.size) }
