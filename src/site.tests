import ./samples { hillside, plot_of }

fn problem_after(slip: fn(edit Site)) -> Text {
  var site = hillside()
  slip(edit site)
  site.problem() else "none"
}

expect hillside().problem() is none

test "a slip in the site file is named" {
  expect problem_after(site => site.officers.push("keller")) == "keller is listed twice"
  expect problem_after(site => site.boundary.truncate(2)) == "the boundary needs 3 to 64 corners"
  expect problem_after(site => site.boundary.swap(0, 1)) == "the boundary crosses or touches itself"
  expect problem_after(site => site.neighbors[0].plot.swap(0, 1))
    == "keller's plot crosses or touches itself"
  expect problem_after(site => site.boundary[0].neighbor = "otto")
    == "side 0 names otto, who isn't a neighbor"
  expect problem_after(site => site.boundary[3].neighbor = "rossi")
    == "side 3 doesn't run along rossi's plot"
  expect problem_after(site => site.suns[1].name = "morning") == "two suns are called morning"
  expect problem_after(site => site.ground.north_slope = -400)
    == "the sun winter-noon is behind the slope"
}

fn add_neighbors(edit site: Site, up_to: Int) {
  for i in site.neighbors.size..up_to {
    site.neighbors.push(Neighbor { ..site.neighbors[0], name: "neighbor-{i}" })
  }
}

fn add_suns(edit site: Site, up_to: Int) {
  for i in site.suns.size..up_to { site.suns.push(Sun { ..site.suns[0], name: "sun-{i}" }) }
}

test "a site may have 32 neighbors and 8 suns, and no more" {
  expect problem_after(site => add_neighbors(edit site, 32)) == "none"
  expect problem_after(site => add_neighbors(edit site, 33)) == "there are more than 32 neighbors"
  expect problem_after(site => add_suns(edit site, 8)) == "none"
  expect problem_after(site => add_suns(edit site, 9)) == "there are more than 8 suns"
}

// The new corners are along the first side, which in both outlines runs east at y = 0.
test "an outline may have 64 corners, and no more" {
  (corners, problem) = each((64, none), (65, some("needs 3 to 64 corners")))
  var own = hillside(), next_door = hillside()
  for i in 4..corners {
    own.boundary.insert(1, BoundaryCorner { x: 3000 - i, y: 0, neighbor: none })
    next_door.neighbors[0].plot.insert(1, Corner { x: -i, y: 0 })
  }

  expect own.problem() == problem.map(it => "the boundary {it}")
  expect next_door.problem() == problem.map(it => "keller's plot {it}")
}

test "each end of a shared side may be 5 cm from the neighbor's outline, and no more" {
  end = each(0, 3)
  expect problem_after(site => site.boundary[end].x = 5) == "none"
  expect problem_after(site => site.boundary[end].x = 6) == "side 3 doesn't run along keller's plot"
}

test "so may the rest of it, unless it's on their plot" {
  (x, problem) = each((-5, "none"), (-6, "side 3 doesn't run along keller's plot"), (50, "none"))
  notched = plot_of([
    (-2000, 0),
    (0, 0),
    (0, 900),
    (x, 900),
    (x, 1100),
    (0, 1100),
    (0, 2000),
    (-2000, 2000),
  ])
  expect problem_after(site => site.neighbors[0].plot = notched) == problem
}
