fn square(x: Int, y: Int) -> Extent { Extent.around([Dot { x, y }, Dot { x: x + 9, y: y + 9 }]) }

test "it finds what trying every box would" (corners: List<(u8, u8)>, wanted: (u8, u8)) {
  extents = corners.flat_map(((x, y)) => List.filled_by(9, i => square(Int(x) + i, Int(y))))
  query = square(Int(wanted.0), Int(wanted.1))
  is_near = extents.map(
    each => (each.low.x - query.low.x).abs() <= 9 and (each.low.y - query.low.y).abs() <= 9
  )
  expect Index.new(extents).overlapping(query)
    == List.filled_by(extents.size, i => i).filter(i => is_near[i])
}
