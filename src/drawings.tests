// Short ways to draw creases, for the other tests.
import ./geometry { Coordinate, Crease, Fold, Point, Sheet, Side }

pub fn square(side: Side) -> Sheet { Sheet { width: side, height: side } }

pub fn line(fold: Fold, x1: Coordinate, y1: Coordinate, x2: Coordinate, y2: Coordinate) -> Crease {
  Crease { from: Point { x: x1, y: y1 }, to: Point { x: x2, y: y2 }, fold }
}

// On so small a grid, generated creases often touch, and several often cross at one point.
pub const grid_side = 4
pub type OnGrid = Int where 0 <= it <= grid_side
pub data Stroke { fold: Fold, x1: OnGrid, y1: OnGrid, x2: OnGrid, y2: OnGrid }

// Enlarges the strokes by `zoom`, and leaves out those that the server would refuse to save.
pub fn draw(strokes: [Stroke], zoom: Int = 1) -> List<Crease> {
  var creases = List<Crease>()
  for stroke in strokes {
    Stroke { fold, x1, y1, x2, y2 } = stroke
    creases.push(line(fold, x1 * zoom, y1 * zoom, x2 * zoom, y2 * zoom))
    if geometry.first_flaw(square(grid_side * zoom), creases) is not none { _ = creases.pop() }
  }

  creases
}
