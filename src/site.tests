import ./samples { as_plot, grown, hillside, points_at }

fn problem_after(slip: fn(edit Site)) -> Text {
  var site = hillside()
  slip(edit site)
  site.problem() else "none"
}

expect hillside().problem() is none

test "a slip in the site file is named" {
  expect problem_after(site => site.officers.push("keller")) == "keller is listed twice"
  expect problem_after(site => site.boundary.truncate(2)) == "the boundary needs 3 to 64 corners"
  expect problem_after(site => site.boundary.swap(0, 1)) == "the boundary crosses or touches itself"
  expect problem_after(site => site.neighbors[0].plot.swap(0, 1))
    == "keller's plot crosses or touches itself"
  expect problem_after(site => site.boundary[0].neighbor = "otto")
    == "side 0 names otto, who isn't a neighbor"
  expect problem_after(site => site.boundary[3].neighbor = "rossi")
    == "side 3 doesn't run along rossi's plot"
  expect problem_after(site => site.suns[1].name = "morning") == "two suns are called morning"
  expect problem_after(site => site.ground.north_slope = -400)
    == "the sun winter-noon is behind the slope"
}

fn add_neighbors(edit site: Site, up_to: Int) {
  for i in site.neighbors.size..up_to {
    site.neighbors.push(Neighbor { ..site.neighbors[0], name: "neighbor-{i}" })
  }
}

fn add_suns(edit site: Site, up_to: Int) {
  for i in site.suns.size..up_to { site.suns.push(Sun { ..site.suns[0], name: "sun-{i}" }) }
}

test "a site may have 32 neighbors and 8 suns, and no more" {
  expect problem_after(site => add_neighbors(edit site, 32)) == "none"
  expect problem_after(site => add_neighbors(edit site, 33)) == "there are more than 32 neighbors"
  expect problem_after(site => add_suns(edit site, 8)) == "none"
  expect problem_after(site => add_suns(edit site, 9)) == "there are more than 8 suns"
}

// The new corners are along the first side, which in both outlines runs east at y = 0.
test "an outline may have 64 corners, and no more" {
  (corners, problem) = each((64, none), (65, some("needs 3 to 64 corners")))
  var own = hillside(), next_door = hillside()
  for i in 4..corners {
    own.boundary.insert(1, BoundaryCorner { x: 3000 - i, y: 0, neighbor: none })
    next_door.neighbors[0].plot.insert(1, Corner { x: -i, y: 0 })
  }

  expect own.problem() == problem.map(it => "the boundary {it}")
  expect next_door.problem() == problem.map(it => "keller's plot {it}")
}

test "each end of a shared side may be 5 cm from the neighbor's outline, and no more" {
  end = each(0, 3)
  expect problem_after(site => site.boundary[end].x = 5) == "none"
  expect problem_after(site => site.boundary[end].x = 6) == "side 3 doesn't run along keller's plot"
}

test "so may the rest of it, unless it's on their plot" {
  (x, problem) = each((-5, "none"), (-6, "side 3 doesn't run along keller's plot"), (50, "none"))
  notched = points_at([
    (-2000, 0),
    (0, 0),
    (0, 900),
    (x, 900),
    (x, 1100),
    (0, 1100),
    (0, 2000),
    (-2000, 2000),
  ])
  expect problem_after(site => site.neighbors[0].plot = as_plot(notched)) == problem
}

// ## Any side and any plot

const strays: Text = "side 0 doesn't run along keller's plot"

// It has the one neighbor, who is named on side 0.
fn sharing(side: Segment, plot: [Point]) -> Site {
  Segment { from, to } = side
  Site {
    ..hillside(),
    boundary: [
      BoundaryCorner { x: from.x, y: from.y, neighbor: "keller" },
      BoundaryCorner { x: to.x, y: to.y, neighbor: none },
      BoundaryCorner { x: from.x, y: from.y + 1, neighbor: none },
    ],
    neighbors: [Neighbor { name: "keller", plot: as_plot(plot) }],
  }
}

// Whether a spot is on the plot, and whether it's within 5 whole centimeters of its outline.
fn survey(plot: [Point], x: F64, y: F64) -> (Bool, Bool) {
  var turned = 0.0, is_near = false
  for edge in geometry.edges(plot) {
    (x0, y0) = (F64(edge.from.x) - x, F64(edge.from.y) - y)
    (x1, y1) = (F64(edge.to.x) - x, F64(edge.to.y) - y)
    turned += (x0 * y1 - y0 * x1).atan2(x0 * x1 + y0 * y1)

    (dx, dy) = (x1 - x0, y1 - y0)
    share = (-(x0 * dx + y0 * dy) / (dx * dx + dy * dy)).clamp(0.0, 1.0)
    if (x0 + share * dx).powi(2) + (y0 + share * dy).powi(2) < 36.0 - 1e-10 { is_near = true }
  }

  (turned.abs() > 3.0, is_near)
}

fn passes_a_walk(side: Segment, plot: [Point]) -> Bool {
  (dx, dy) = (F64(side.to.x - side.from.x), F64(side.to.y - side.from.y))
  steps = (dx * dx + dy * dy).sqrt().ceil().to_int() else panic("it has a length")
  for step in 0..=steps {
    share = F64(step) / F64(steps)
    (is_on, is_near) = survey(plot, F64(side.from.x) + share * dx, F64(side.from.y) + share * dy)
    is_end = step == 0 or step == steps
    if not is_near and (is_end or not is_on) { return false }
  }

  true
}

type Across = Int where -30 <= it <= 30
type Along = Int where 1 <= it <= 30

test "a side may name a neighbor exactly if a walk along it never strays from their plot" (
  corners: [(Across, Across); 8],
  east: Along,
  north: Across,
) {
  (from, to) = (Point { x: -30, y: 0 }, Point { x: east, y: north })
  plot = grown([from, to, Point { x: -30, y: -40 }], corners.map(it => Point { x: it.0, y: it.1 }))
  for shift in -7..=7 {
    line = Segment { from: Point { ..from, y: shift }, to: Point { ..to, y: north + shift } }
    problem = if passes_a_walk(line, plot) { none } else { some(strays) }
    for side in [line, line.reversed()] {
      for outline in [plot, plot.reversed()] { expect sharing(side, outline).problem() == problem }
    }
  }
}

test "a short gap is found on the longest side" {
  (depth, problem) = each((4, none), (5, some(strays)))  // That's 5.7 or 7.1 cm from the side.
  far = 1_000_000
  at = each(10 - far, 0, far - 99)
  corners = [
    (-far, -far),
    (at, at),
    (at - depth, at + depth),
    (at - depth + 10, at + depth + 10),
    (at + 10, at + 10),
    (far, far),
    (-far, far),
  ]
  plot = points_at(corners)
  expect sharing(Segment { from: plot[0], to: plot[5] }, plot).problem() == problem
}

test "so is the widest, where the numbers are largest" {
  far = 1_000_000
  corners = [(-far, -far), (-far, far), (far, far), (1 - far, far - 1)]
  plot = points_at(corners)
  for outline in [plot, plot.reversed()] {
    expect sharing(Segment { from: plot[0], to: plot[2] }, outline).problem() == strays
  }

  // This edge crosses the side at right angles, and is as long.
  across = points_at([(-far, -far), (far, -far), (-far, far)])
  expect not Segment { from: plot[0], to: plot[2] }.keeps_to(across, 5)
}
