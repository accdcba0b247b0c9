// Compares each seam's band with the length that its run calls for, along the stitching line.
import ./pattern { Pattern }
import ./sewing { Seam }
import ./units { Mm }

pub data Comparison { band: Mm, wanted: Mm, is_flagged: Bool }

pub fn Comparison.mismatch(self) -> Mm { (@band - @wanted).abs() }

// In tenths of a millimeter, with a half rounded up.
spec fn wanted_tenths(garment: Pattern, seam: Seam, size: Size) -> Int {
  run = seam.run.map(edge => garment.edge_length(edge, size)).sum(length => length.units)
  (run * seam.percent + 50) / 100
}

// The band is longer or shorter than it should be, by more than is allowed.
pub spec fn is_mismatched(garment: Pattern, seam: Seam, size: Size) -> Bool {
  band = garment.edge_length(seam.band, size).units
  wanted = wanted_tenths(garment, seam, size)
  band > wanted + seam.allowed_mismatch.units or wanted > band + seam.allowed_mismatch.units
}

pub fn compare(garment: Pattern, seam: Seam, size: Size) -> Comparison {
  claim result.is_flagged == is_mismatched(garment, seam, size)
  claim result.band == garment.edge_length(seam.band, size)
  claim result.wanted.units == wanted_tenths(garment, seam, size)

  band = garment.edge_length(seam.band, size)
  run = seam.run.map(edge => garment.edge_length(edge, size)).sum()
  wanted = run.mul_div(seam.percent, 100, :half_up) else panic("a run on the board is finite")
  Comparison { band, wanted, is_flagged: (band - wanted).abs() > seam.allowed_mismatch }
}
