// What the office supplies in its site file: the plots, the slope, the limits, the suns, and who
// takes part. Lengths are whole centimeters, and heights count from the floor of level 0.
import json { Json }
import ./geometry { Coordinate, Point, Rect, Segment }
import ./names { Name }

// These keep a revision quick to measure.
const max_corners = 64
const max_neighbors = 32
const max_suns = 8

// How far a shared side may stray from the neighbor's own outline, since both are rounded.
const survey_tolerance = 5

pub type Limit = Int where 0 <= it <= 1_000_000
pub type AreaLimit = Int where it >= 0
pub type StoreyHeight = Int where 1 <= it <= 1_000
pub type Slope = Int where -10_000 <= it <= 10_000
pub type Azimuth = F64 where 0.0 <= it <= 360.0
pub type Elevation = F64 where 0.0 < it <= 90.0

pub data Limits { height: Limit, floor_area: AreaLimit, distance: Limit }

// A plane. `height` is at the origin, and a slope is the rise per thousand in that direction.
pub data Ground { height: Coordinate, east_slope: Slope, north_slope: Slope }

// Both are in degrees, and the azimuth is clockwise from north.
pub data Sun { name: Name, azimuth: Azimuth, elevation: Elevation }

// `neighbor` shares the side from this corner to the next. A street has none.
pub data BoundaryCorner { x: Coordinate, y: Coordinate, neighbor: Name? }
pub data Corner { x: Coordinate, y: Coordinate }
pub data Neighbor { name: Name, plot: List<Corner> }

pub data Site is Json {
  architects: List<Name>,
  officers: List<Name>,
  limits: Limits,
  storey_height: StoreyHeight,
  ground: Ground,
  boundary: List<BoundaryCorner>,
  neighbors: List<Neighbor>,
  suns: List<Sun>,
}

pub data Side { line: Segment, neighbor: Name? }

pub fn Site.outline(self) -> List<Point> { @boundary.map(it => Point { x: it.x, y: it.y }) }

pub fn Neighbor.outline(self) -> List<Point> { @plot.map(it => Point { x: it.x, y: it.y }) }

// A neighbor's garden is the ground that's on their plot and outside ours. So where a survey draws
// their plot a little way into ours, that sliver is ours.
pub fn Site.is_in_garden_of(self, neighbor: Name, footprint: Rect) -> Bool {
  claim never panics
  claim if result { not geometry.encloses(@outline(), footprint) }

  @neighbors.any(it => it.name == neighbor and footprint.covers_ground(it.outline(), @outline()))
}

// The side that starts at a corner runs to the next one, and the last runs back to the first.
pub spec fn Site.line_from(self, corner: Int) -> Segment {
  require 0 <= corner < @boundary.size

  from = @boundary[corner]
  to = @boundary[if corner == @boundary.size - 1 { 0 } else { corner + 1 }]
  Segment { from: Point { x: from.x, y: from.y }, to: Point { x: to.x, y: to.y } }
}

pub fn Site.sides(self) -> List<Side> {
  claim result.size == @boundary.size
  claim every i, side in result {
    side.line == @line_from(i) and side.neighbor == @boundary[i].neighbor
  }

  lines = geometry.edges(@outline())
  List.filled_by(lines.size, i => Side { line: lines[i], neighbor: @boundary[i].neighbor })
}

pub type Role = architect | officer | neighbor

pub fn Site.role_of(self, person: Name) -> Role? {
  if @architects.has(person) { return :architect }
  if @officers.has(person) { return :officer }
  if @neighbors.any(it => it.name == person) { :neighbor } else { none }
}

// Architects and officers may edit the building, and see every shadow.
pub fn Site.is_in_team(self, person: Name) -> Bool {
  @architects.has(person) or @officers.has(person)
}

pub fn Site.neighbor_names(self) -> List<Name> { @neighbors.map(it => it.name) }

pub fn Site.people(self) -> List<Name> { @architects + @officers + @neighbor_names() }

// A unit vector that points at a sun.
pub data Direction { east: F64, north: F64, up: F64 }

pub fn Sun.direction(self) -> Direction {
  (azimuth, elevation) = (@azimuth.to_radians(), @elevation.to_radians())
  Direction {
    east: azimuth.sin() * elevation.cos(),
    north: azimuth.cos() * elevation.cos(),
    up: elevation.sin(),
  }
}

// ## Checking a site file

// Says what's wrong with the site, in words for whoever wrote the file.
pub fn Site.problem(self) -> Text? {
  if @neighbors.size > max_neighbors { return "there are more than {max_neighbors} neighbors" }
  if @suns.size > max_suns { return "there are more than {max_suns} suns" }
  if repeated(@people()) is some(name) { return "{name} is listed twice" }
  if repeated(@suns.map(sun => sun.name)) is some(name) { return "two suns are called {name}" }
  if outline_problem(@outline()) is some(problem) { return "the boundary {problem}" }

  for neighbor in @neighbors {
    if outline_problem(neighbor.outline()) is some(problem) {
      return "{neighbor.name}'s plot {problem}"
    }
  }

  // A slip here would let the wrong person agree to a wall.
  for index, side in @sides() {
    name = side.neighbor else continue
    neighbor = @neighbors.first_where(it => it.name == name)
      else return "side {index} names {name}, who isn't a neighbor"
    if not neighbor.borders(side.line) { return "side {index} doesn't run along {name}'s plot" }
  }

  hidden = try @suns.first_where(sun => @ground.hides(sun))
  "the sun {hidden.name} is behind the slope"
}

fn repeated(all: [Name]) -> Name? { all.first_where(name => all.count(it => it == name) > 1) }

fn outline_problem(outline: [Point]) -> Text? {
  if not 3 <= outline.size <= max_corners { return "needs 3 to {max_corners} corners" }
  if geometry.is_simple(outline) { none } else { "crosses or touches itself" }
}

// Between the side's ends, a survey may draw their plot any way into ours.
fn Neighbor.borders(self, side: Segment) -> Bool {
  @reaches(side.from) and @reaches(side.to) and side.keeps_to(@outline(), survey_tolerance)
}

fn Neighbor.reaches(self, point: Point) -> Bool {
  geometry.edges(@outline()).any(edge => edge.distance_to(point) <= survey_tolerance)
}

fn Ground.hides(self, sun: Sun) -> Bool {
  ray = sun.direction()
  1000.0 * ray.up <= F64(@east_slope) * ray.east + F64(@north_slope) * ray.north
}
