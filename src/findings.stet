// All that's wrong with a pattern, size by size.
import ./draft { Draft, Fault }
import ./pattern { Pattern }
import ./seam_check { Comparison }
import ./sewing

pub data SizeFindings {
  // One for each seam.
  seams: List<Comparison>,
  // One for each piece.
  faults: List<Fault?>,
}

pub fn by_size(garment: Pattern) -> List<SizeFindings> {
  comparisons = seam_check.compare_all(garment)
  List.filled_by(garment.sizes.size, size => SizeFindings {
    seams: comparisons[size],
    faults: List.filled_by(garment.pieces.size, index => Draft.new(garment, index, size).fault),
  })
}

pub fn SizeFindings.flagged_letters(self) -> List<Text> {
  var letters = List<Text>()
  for index, seam in @seams {
    if seam.is_flagged { letters.push(sewing.letter(index)) }
  }

  letters
}

// Names the first piece that can't be cut out, and says why.
pub fn SizeFindings.first_fault(self, garment: Pattern) -> Text? {
  for index, fault in @faults {
    if fault is some(reason) { return "{garment.pieces[index].name}: {reason.message}" }
  }

  none
}

pub fn SizeFindings.is_sound(self) -> Bool {
  @seams.all(seam => not seam.is_flagged) and @faults.all(fault => fault is none)
}
