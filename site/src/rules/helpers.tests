import ./outline { Millimeters, Outline, Point }

pub fn points(pairs: [(Millimeters, Millimeters)]) -> List<Point> {
  pairs.map(((x, y)) => Point { x, y })
}

pub fn shape(pairs: [(Millimeters, Millimeters)]) -> Outline {
  Outline.of(points(pairs)) else panic("the test's shape isn't one piece")
}

// A square meter, around the origin.
pub fn square() -> Outline { shape([(-500, -500), (500, -500), (500, 500), (-500, 500)]) }
