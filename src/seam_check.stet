// Compares each seam's band with the length that its run calls for, along the stitching line.
import ./pattern { Pattern }
import ./sewing { Percent, Seam }
import ./units { Mm }

pub data Comparison { band: Mm, wanted: Mm, is_flagged: Bool }

pub fn Comparison.mismatch(self) -> Mm { (@band - @wanted).abs() }

spec fn run_tenths(garment: Pattern, seam: Seam, size: Size) -> Int {
  seam.run.map(edge => garment.edge_length(edge, size)).sum(length => length.units)
}

// In tenths of a millimeter, with a half rounded up.
spec fn wanted_tenths(garment: Pattern, seam: Seam, size: Size) -> Int {
  (run_tenths(garment, seam, size) * seam.percent + 50) / 100
}

// How far the band is from its percent of the run, with no rounding, in thousandths of a
// millimeter.
spec fn exact_error(garment: Pattern, seam: Seam, size: Size) -> Int {
  band = garment.edge_length(seam.band, size).units
  (band * 100 - run_tenths(garment, seam, size) * seam.percent).abs()
}

// The band is longer or shorter than it should be, by more than is allowed.
pub spec fn is_mismatched(garment: Pattern, seam: Seam, size: Size) -> Bool {
  band = garment.edge_length(seam.band, size).units
  wanted = wanted_tenths(garment, seam, size)
  band > wanted + seam.allowed_mismatch.units or wanted > band + seam.allowed_mismatch.units
}

pub fn compare(garment: Pattern, seam: Seam, size: Size) -> Comparison {
  claim result.is_flagged == is_mismatched(garment, seam, size)
  claim result.band == garment.edge_length(seam.band, size)
  claim result.wanted.units == wanted_tenths(garment, seam, size)

  // Two edges at 100 percent are compared as they are.
  claim if seam.run.size == 1 and seam.percent == 100 {
    result.wanted == garment.edge_length(seam.run[0], size)
  }

  // Rounding never lets a band pass, or has it flagged, by more than half a tenth.
  claim if result.is_flagged {
    exact_error(garment, seam, size) >= seam.allowed_mismatch.units * 100 + 50
  } else {
    exact_error(garment, seam, size) <= seam.allowed_mismatch.units * 100 + 50
  }

  band = garment.edge_length(seam.band, size)
  wanted = percent_of(run_length(garment, seam, size), seam.percent)
  Comparison { band, wanted, is_flagged: (band - wanted).abs() > seam.allowed_mismatch }
}

fn run_length(garment: Pattern, seam: Seam, size: Size) -> Mm {
  claim result.units == run_tenths(garment, seam, size)

  Mm.units(seam.run.map(edge => garment.edge_length(edge, size)).sum(length => length.units))
}

fn percent_of(length: Mm, percent: Percent) -> Mm {
  require length >= 0

  claim result.units == (length.units * percent + 50) / 100

  length.mul_div(percent, 100, :half_up) else panic("a run on the board is finite")
}
