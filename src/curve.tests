import math { pi }
import ./units { Point }

// The usual Bézier for a quarter of a circle, which is longer than the true one by 0.014%.
fn quarter_circle(radius: F64) -> Bezier {
  reach = radius * 0.5523
  Bezier {
    start: vec(radius, 0.0),
    start_reach: vec(0.0, reach),
    end: vec(0.0, radius),
    end_reach: vec(reach, 0.0),
  }
}

// Integrates the curve's speed, which shares nothing with flattening it.
fn integrated_length(curve: Bezier) -> F64 {
  middle = curve.end + curve.end_reach - curve.start - curve.start_reach
  var total = 0.0
  for step in 0..20_000 {
    t = (F64(step) + 0.5) / 20_000.0
    velocity = curve.start_reach * (3.0 * (1.0 - t) * (1.0 - t))
      + middle * (6.0 * t * (1.0 - t))
      - curve.end_reach * (3.0 * t * t)
    total += velocity.length() / 20_000.0
  }

  total
}

test "a quarter circle is measured around the bend" {
  radius = each(3.0, 40.0, 100.0)
  expect (path.length(quarter_circle(radius).flatten()) - radius * pi / 2.0).abs() < 0.03
}

test "any curve is measured to within 0.05 mm" (start: Point, end: Point, curve: Curve) {
  bezier = Bezier.between(path.of_point(start), path.of_point(end), curve)
  expect (path.length(bezier.flatten()) - integrated_length(bezier)).abs() < 0.05
}

test "a straight edge is one segment" (start: Point, end: Point) {
  (from, to) = (path.of_point(start), path.of_point(end))
  expect Bezier.between(from, to, none).flatten() == [from, to]
}

test "a curve's halves trace it" (start: Point, end: Point, curve: Curve) {
  whole = Bezier.between(path.of_point(start), path.of_point(end), curve)
  (first, second) = whole.halves()
  expect (first.at(0.6) - whole.at(0.3)).length() < 1e-6
  expect (second.at(0.6) - whole.at(0.8)).length() < 1e-6
}

test "a curve keeps its shape when its corners move apart" {
  larger = Bezier.between(vec(80.0, 0.0), vec(0.0, 80.0), quarter_circle(40.0).to_curve())
  expect larger.start_reach.x == 0.0 and larger.end_reach.y == 0.0
  expect (larger.at(0.5).length() - 80.0).abs() < 0.01
}

test "a station is found by distance along the line" {
  line = [vec(0.0, 0.0), vec(1.0, 0.0), vec(30.0, 0.0), vec(30.0, 10.0)]
  expect path.station(line, 0.5) == path.Station { at: vec(20.0, 0.0), heading: vec(1.0, 0.0) }
  expect path.station(line, 0.875) == path.Station { at: vec(30.0, 5.0), heading: vec(0.0, 1.0) }
}
