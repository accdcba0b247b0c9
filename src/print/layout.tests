fn grids(sizes: [Vec]) -> List<(Size, Size, Size)> {
  arrange(sizes).map(sheet => (sheet.columns, sheet.rows, sheet.placements.size))
}

test "small pieces share a page, and a large one takes only the pages that it needs" {
  expect grids(List.filled(5, vec(95.0, 120.0))) == [(1, 1, 4), (1, 1, 1)]
  expect grids([window]) == [(1, 1, 1)]
  expect grids([vec(190.1, 480.0), vec(20.0, 20.0)]) == [(2, 2, 1), (1, 1, 1)]
}

test "every piece is on a sheet once, whole, and clear of the others" (
  drawn: List<(u8, u8, Bool)>,
) {
  sizes = drawn.map(
    ((x, y, is_large)) => vec(F64(x) + 1.0, F64(y) + 1.0) * if is_large { 2.5 } else { 0.5 }
  )
  sheets = arrange(sizes)
  placed = sheets.flat_map(sheet => sheet.placements.map(placement => placement.piece))
  expect placed.sorted() == List.filled_by(sizes.size, i => i)
  for sheet in sheets {
    for i, one in sheet.placements {
      far = one.at + sizes[one.piece]
      expect one.at.x >= 0.0
        and one.at.y >= 0.0
        and far.x <= sheet.size().x
        and far.y <= sheet.size().y
      for other in sheet.placements[..i] {
        overlap = far.min(other.at + sizes[other.piece]) - one.at.max(other.at)
        expect overlap.x <= 0.0 or overlap.y <= 0.0
      }
    }
  }
}

test "a piece that's just too tall is split in the middle" {
  expect arrange([vec(100.0, 242.0)])[0].placements[0].at == vec(45.0, 119.0)
}
