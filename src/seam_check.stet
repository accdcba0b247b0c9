// Compares the two edges of each seam, along the stitching line.
import ./pattern { Pattern }
import ./sewing { Seam }
import ./units { Mm }

pub data Comparison { first: Mm, second: Mm, is_flagged: Bool }

pub fn Comparison.mismatch(self) -> Mm { (@first - @second).abs() }

// One edge is longer than the other by more than is allowed.
spec fn is_mismatched(garment: Pattern, seam: Seam, size: Size) -> Bool {
  first = garment.edge_length(seam.first, size)
  second = garment.edge_length(seam.second, size)
  first > second + seam.allowed_mismatch or second > first + seam.allowed_mismatch
}

pub fn compare(garment: Pattern, seam: Seam, size: Size) -> Comparison {
  claim result.is_flagged == is_mismatched(garment, seam, size)
  claim result.first == garment.edge_length(seam.first, size)
  claim result.second == garment.edge_length(seam.second, size)

  first = garment.edge_length(seam.first, size)
  second = garment.edge_length(seam.second, size)
  Comparison { first, second, is_flagged: (first - second).abs() > seam.allowed_mismatch }
}

// Compares every seam in every size. It's indexed by the size, and then by the seam.
pub fn compare_all(garment: Pattern) -> List<List<Comparison>> {
  claim result.size == garment.sizes.size
  claim every size, seams in result {
    seams.size == garment.sewing.seams.size and every index, seam in garment.sewing.seams {
      seams[index].is_flagged == is_mismatched(garment, seam, size)
    }
  }

  List.filled_by(
    garment.sizes.size,
    size => garment.sewing.seams.map(seam => compare(garment, seam, size)),
  )
}
