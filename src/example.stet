// A small gown that opens at the back, for a newcomer to try things on. It shows how the program
// works, and hasn't been fitted to a baby.
import ./curve { Curve, Handle }
import ./pattern { Pattern, Spot }
import ./piece { Name }
import ./units { Coordinate, Point, Shift }

// A corner's place in the base size, its move from each size to the next, and the edge after it.
data Row { x: Coordinate, y: Coordinate, growth: Shift, curve: Curve? = none }

const armhole = Curve { start: Handle { x: -0.3, y: 0 }, end: Handle { x: 0, y: -0.5 } }
const front_neck = Curve { start: Handle { x: 0, y: -0.4 }, end: Handle { x: 0.4, y: 0 } }
const back_neck = Curve { start: Handle { x: -0.1, y: -0.25 }, end: Handle { x: 0.4, y: 0 } }
const sleeve_cap = Curve { start: Handle { x: -0.4, y: 0 }, end: Handle { x: 0.4, y: 0 } }

fn body(neck: Curve, neck_height: Coordinate) -> List<Row> {
  [
    Row { x: 0, y: 0, growth: Shift { x: 0, y: 0 } },
    Row { x: 90, y: 0, growth: Shift { x: 7, y: 0 } },
    Row { x: 75, y: 135, growth: Shift { x: 6, y: 14 }, curve: armhole },
    Row { x: 62, y: 190, growth: Shift { x: 5, y: 20 } },
    Row { x: 28, y: 200, growth: Shift { x: 2, y: 20 }, curve: neck },
    Row { x: 0, y: neck_height, growth: Shift { x: 0, y: 18.5 } },
  ]
}

const sleeve = [
  Row { x: -42, y: 0, growth: Shift { x: -4, y: 0 } },
  Row { x: 42, y: 0, growth: Shift { x: 4, y: 0 } },
  Row { x: 55, y: 70, growth: Shift { x: 5.5, y: 8 }, curve: sleeve_cap },
  Row { x: 0, y: 95, growth: Shift { x: 0, y: 11 }, curve: sleeve_cap },
  Row { x: -55, y: 70, growth: Shift { x: -5.5, y: 8 } },
]

fn add(edit garment: Pattern, name: Name, rows: [Row]) {
  garment.add_piece(name, rows.map(row => Point { x: row.x, y: row.y }))
  for corner, row in rows {
    spot = Spot { piece: garment.pieces.size - 1, corner }
    garment.grade(spot, none, row.growth)
    garment.set_curve(spot, row.curve)
  }
}

fn of_front(corner: Size) -> Spot { Spot { piece: 0, corner } }
fn of_back(corner: Size) -> Spot { Spot { piece: 1, corner } }
fn of_sleeve(corner: Size) -> Spot { Spot { piece: 2, corner } }

pub fn gown() -> Pattern {
  var garment = Pattern.new()
  add(edit garment, "Front", body(front_neck, 172))
  add(edit garment, "Back", body(back_neck, 190))
  add(edit garment, "Sleeve", sleeve)

  garment.pair(of_front(1), [of_back(1)])
  garment.pair(of_front(3), [of_back(3)])
  garment.pair(of_front(2), [of_sleeve(2)])
  garment.pair(of_back(2), [of_sleeve(3)])
  garment.pair(of_sleeve(1), [of_sleeve(4)])

  // By custom, two notches mark the back of an armhole.
  garment.add_notches(of_back(2), 1)
  garment.place_on_fold(of_front(5))
  for hem in [of_front(0), of_back(0), of_sleeve(0)] { garment.set_margin(hem, 10) }
  garment.set_margin(of_back(5), 20)
  garment
}
