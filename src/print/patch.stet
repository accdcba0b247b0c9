// A rectangle at any slant, such as a label takes up.
import /src/path { Vec, vec }
import /src/polygon { Dot }

// `half_size` is along `heading`, which is a unit vector, and then across it.
pub data Patch { center: Vec, heading: Vec, half_size: Vec }

// How far it reaches from its center, along a unit vector.
fn Patch.reach(self, axis: Vec) -> F64 {
  @half_size.dot(vec(@heading.dot(axis), @heading.cross(axis)).abs())
}

// Two rectangles are apart just if there's a gap between them along a side of one.
pub fn Patch.overlaps(self, other: Patch) -> Bool {
  [@heading, path.right_of(@heading), other.heading, path.right_of(other.heading)].all(axis => {
    (other.center - @center).dot(axis).abs() < @reach(axis) + other.reach(axis)
  })
}

pub fn Patch.grown(self, border: F64) -> Patch {
  Patch { ..self, half_size: @half_size + vec(border, border) }
}

pub fn Patch.corners(self) -> List<Dot> {
  (along, across) = (@heading * @half_size.x, path.right_of(@heading) * @half_size.y)
  [along + across, along - across, -along - across, across - along].map(
    at => Dot.near(@center + at)
  )
}
