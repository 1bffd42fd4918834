// Where the tiles are drawn. They're a square grid, tilted so that octaves are level, which puts
// higher notes to the right, sharps toward the top and flats toward the bottom.
import math { tau }
import ./interval { Interval }
import ./tile { Tile }

// From one tile's center to the next.
pub const spacing = 100.0

// An octave is five tiles one way and two the other, so the grid's axes go in twenty-ninths.
const unit = spacing / 29.0.sqrt()

const margin = 0.56 * spacing

pub const width = F64(tile.rightmost - tile.leftmost) * unit + 2.0 * margin
pub const height = F64(tile.sharpest - tile.flattest) * unit + 2.0 * margin

// In degrees. It's negative, since whole steps climb to the right.
pub const tilt = -(2.0 / 5.0).atan().to_degrees()

pub data Point { x: F64, y: F64 }

pub fn center(of: Tile) -> Point {
  place = of.place
  Point {
    x: margin + F64(tile.along(place) - tile.leftmost) * unit,
    y: margin + F64(tile.sharpest - place.fifths()) * unit,
  }
}

// A tile owns its whole square of the grid, so a finger can't fall between two stars.
pub fn tile_under(point: Point) -> Tile? {
  origin = center(tile.middle_c)
  (along, fifths) = ((point.x - origin.x) / unit, (origin.y - point.y) / unit)
  wholes = ((5.0 * along + 2.0 * fifths) / 29.0).round()
  halves = ((2.0 * along - 5.0 * fifths) / 29.0).round()
  tile.at(try wholes.to_int(), try halves.to_int())
}

// The corners of an eight-pointed star round the origin, whose tips touch its neighbors'.
pub const star: List<Point> = List.filled_by(16, index => star_corner(index))

fn star_corner(index: Int) -> Point {
  // The star is two squares, and its notches are where their sides cross.
  radius = if index % 2 == 0 { 0.5 * spacing } else { spacing * (tau / 16.0).sin() }
  angle = tau * F64(index) / 16.0 + tilt.to_radians()
  Point { x: radius * angle.cos(), y: radius * angle.sin() }
}

// The squares that have a tile's center at each corner. What the stars leave of one is a cross.
pub const crosses: List<List<Point>> = tile.all.filter_map(it => square_from(it))

fn square_from(corner: Tile) -> List<Point>? {
  var corners = List<Point>()
  for (wholes, halves) in [(0, 0), (1, 0), (1, 1), (0, 1)] {
    corners.push(center(try corner.moved(Interval { wholes, halves })))
  }

  corners
}

// The same figure, scaled about its middle.
pub fn shrunk(corners: [Point], scale: F64) -> List<Point> {
  x = corners.sum(corner => corner.x) / F64(corners.size)
  y = corners.sum(corner => corner.y) / F64(corners.size)
  corners.map(corner => Point { x: x + (corner.x - x) * scale, y: y + (corner.y - y) * scale })
}

// As SVG's `points` attribute has them.
pub fn listed(points: [Point]) -> Text {
  points.map(point => "{point.x.to_fixed(1)},{point.y.to_fixed(1)}").join(" ")
}
