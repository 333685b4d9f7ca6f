import ./samples { hillside }

fn problem_after(slip: fn(edit Site)) -> Text {
  var site = hillside()
  slip(edit site)
  site.problem() else "none"
}

expect hillside().problem() is none

test "a slip in the site file is named" {
  expect problem_after(site => site.officers.push("keller")) == "keller is listed twice"
  expect problem_after(site => site.boundary.truncate(2)) == "the boundary needs 3 to 64 corners"
  expect problem_after(site => site.boundary.swap(0, 1)) == "the boundary crosses or touches itself"
  expect problem_after(site => site.neighbors[0].plot.swap(0, 1))
    == "keller's plot crosses or touches itself"
  expect problem_after(site => site.boundary[0].neighbor = "otto")
    == "side 0 names otto, who isn't a neighbor"
  expect problem_after(site => site.boundary[3].neighbor = "rossi")
    == "side 3 doesn't run along rossi's plot"
  expect problem_after(site => site.suns[1].name = "morning") == "two suns are called morning"
  expect problem_after(site => site.ground.north_slope = -400)
    == "the sun winter-noon is behind the slope"
}
