// Finds the boxes that overlap a given one, without trying them all. It relies on neighbors in the
// list being near each other, as the parts of an outline are.
import ./polygon { Dot }

pub data Extent { low: Dot, high: Dot }

pub fn Extent.around(dots: [Dot]) -> Extent {
  require dots.size > 0

  var extent = Extent { low: dots[0], high: dots[0] }
  for dot in dots { extent = extent.joined(Extent { low: dot, high: dot }) }
  extent
}

fn Extent.joined(self, other: Extent) -> Extent {
  Extent {
    low: Dot { x: min(@low.x, other.low.x), y: min(@low.y, other.low.y) },
    high: Dot { x: max(@high.x, other.high.x), y: max(@high.y, other.high.y) },
  }
}

fn Extent.overlaps(self, other: Extent) -> Bool {
  @low.x <= other.high.x
    and other.low.x <= @high.x
    and @low.y <= other.high.y
    and other.low.y <= @high.y
}

const group_size = 64

// Each of `groups` is around `group_size` of the extents in a row.
pub type Index { extents: List<Extent>, groups: List<Extent> }

pub fn Index.new(take extents: List<Extent>) -> Index {
  groups = extents.chunks(group_size).map(group => {
    Extent.around(group.flat_map(extent => [extent.low, extent.high]))
  })

  Index { extents, groups }
}

// Their positions in the list, in order. Boxes that only touch count.
pub fn Index.overlapping(self, wanted: Extent) -> List<Size> {
  var found = List<Size>()
  for group, around in @groups {
    if not around.overlaps(wanted) { continue }
    for i in group * group_size..min((group + 1) * group_size, @extents.size) {
      if @extents[i].overlaps(wanted) { found.push(i) }
    }
  }

  found
}
