// All that's wrong with a pattern, size by size.
import ./draft { Draft, Fault }
import ./pattern { Pattern }
import ./seam_check { Comparison }
import ./sewing

pub data SizeFindings {
  // One for each seam.
  seams: List<Comparison>,
  // One for each piece.
  faults: List<Fault?>,
}

pub fn in_size(garment: Pattern, size: Size) -> SizeFindings {
  claim result.seams.size == garment.sewing.seams.size
  claim every index, seam in garment.sewing.seams {
    result.seams[index].is_flagged == seam_check.is_mismatched(garment, seam, size)
  }

  claim result.faults.size == garment.pieces.size
  claim every index, fault in result.faults { fault == Draft.new(garment, index, size).fault }

  SizeFindings {
    seams: garment.sewing.seams.map(seam => seam_check.compare(garment, seam, size)),
    faults: List.filled_by(garment.pieces.size, index => Draft.new(garment, index, size).fault),
  }
}

// No size and no seam is left out, and a seam is flagged just where it's mismatched.
pub fn by_size(garment: Pattern) -> List<SizeFindings> {
  claim result.size == garment.sizes.size
  claim every size, found in result {
    found.seams.size == garment.sewing.seams.size and every index, seam in garment.sewing.seams {
      found.seams[index].is_flagged == seam_check.is_mismatched(garment, seam, size)
    }
  }

  List.filled_by(garment.sizes.size, size => in_size(garment, size))
}

pub fn SizeFindings.flagged_letters(self) -> List<Text> {
  var letters = List<Text>()
  for index, seam in @seams {
    if seam.is_flagged { letters.push(sewing.letter(index)) }
  }

  letters
}

// Names the first piece that can't be cut out, and says why.
pub fn SizeFindings.first_fault(self, garment: Pattern) -> Text? {
  for index, fault in @faults {
    if fault is some(reason) { return "{garment.pieces[index].name}: {reason.message}" }
  }

  none
}

pub fn SizeFindings.is_sound(self) -> Bool {
  @seams.all(seam => not seam.is_flagged) and @faults.all(fault => fault is none)
}
