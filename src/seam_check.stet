// Compares the two edges of each seam, along the stitching line.
import ./pattern { Pattern }
import ./sewing { Seam }
import ./units { Mm }

pub data Comparison { first: Mm, second: Mm, is_flagged: Bool }

pub fn Comparison.mismatch(self) -> Mm { (@first - @second).abs() }

// One edge is longer than the other by more than is allowed.
pub spec fn is_mismatched(garment: Pattern, seam: Seam, size: Size) -> Bool {
  first = garment.edge_length(seam.first, size)
  second = garment.edge_length(seam.second, size)
  first > second + seam.allowed_mismatch or second > first + seam.allowed_mismatch
}

pub fn compare(garment: Pattern, seam: Seam, size: Size) -> Comparison {
  claim result.is_flagged == is_mismatched(garment, seam, size)
  claim result.first == garment.edge_length(seam.first, size)
  claim result.second == garment.edge_length(seam.second, size)

  first = garment.edge_length(seam.first, size)
  second = garment.edge_length(seam.second, size)
  Comparison { first, second, is_flagged: (first - second).abs() > seam.allowed_mismatch }
}
