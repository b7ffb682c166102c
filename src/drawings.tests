// Short ways to draw creases, for the other tests.
import ./geometry { Coordinate, Crease, Fold, Point, Sheet, Side }

pub fn square(side: Side) -> Sheet { Sheet { width: side, height: side } }

pub fn line(fold: Fold, x1: Coordinate, y1: Coordinate, x2: Coordinate, y2: Coordinate) -> Crease {
  Crease { from: Point { x: x1, y: y1 }, to: Point { x: x2, y: y2 }, fold }
}
