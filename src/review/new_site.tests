import ../samples { block, hillside }
import ../site { BoundaryCorner }

fn survives(amend: fn(edit Site)) -> Bool {
  var review = with_agreement(), site = hillside()
  amend(edit site)
  review.adopt(site)
  expect review.revision == 4
  expect review.agree("keller", 3) fails :stale
  review.is_agreed_by("keller")
}

test "an agreement survives a new site file, unless that changes what was agreed" {
  expect survives(site => site.limits.height = 500)
  expect survives(site => site.suns.clear())
  expect survives(site => site.boundary[1].x = 3001)
  expect survives(site => site.storey_height = 299)
  expect not survives(site => site.storey_height = 301)
  expect not survives(site => site.limits.distance = 500)
  expect not survives(site => site.ground.height = -150)
  expect not survives(site => site.boundary[0].x = 1)
  expect not survives(site => site.boundary[3].neighbor = none)
}

test "an agreement survives a site file that lists the same boundary the other way round" {
  expect survives(site => site.boundary = [
    BoundaryCorner { x: 0, y: 0, neighbor: "keller" },
    BoundaryCorner { x: 0, y: 2000, neighbor: "rossi" },
    BoundaryCorner { x: 3400, y: 2000, neighbor: "meier" },
    BoundaryCorner { x: 3000, y: 0, neighbor: none },
  ])
}

type CornerIndex = Int where 0 <= it <= 3
type Shift = Int where -2 <= it <= 2

// The same sides with the same neighbors, from another first corner, and perhaps backward.
fn relisted(site: Site, first: CornerIndex, is_backward: Bool) -> Site {
  sides = site.sides()
  var boundary = List<BoundaryCorner>()
  for side in sides[first..] + sides[..first] {
    start = if is_backward { side.line.to } else { side.line.from }
    boundary.push(BoundaryCorner { x: start.x, y: start.y, neighbor: side.neighbor })
  }

  if is_backward { boundary.reverse() }
  Site { ..site, boundary }
}

test "how a boundary is listed makes no difference to an agreement, then or after a move" (
  is_kellers: [Bool; 4],
  first: CornerIndex,
  is_backward: Bool,
  shift: (Shift, Shift),
) {
  var site = hillside()
  for i, edit corner in site.boundary {
    corner.neighbor = if is_kellers[i] { "keller" } else { none }
  }

  if not is_kellers.has(true) { return }
  var review = Review.new(site)
  review.add("ada", block("hall", 200, 200, 2600, 1600, 2))
  review.agree("keller", 2)

  var restarted = copy review
  restarted.adopt(relisted(site, first, is_backward))
  expect restarted.is_agreed_by("keller")

  moved = Reshaping { x: 200 + shift.0, y: 200 + shift.1 }
  review.reshape("ada", 3, "hall", moved)
  restarted.reshape("ada", 3, "hall", moved)
  expect restarted.is_agreed_by("keller") == review.is_agreed_by("keller")
}

test "a new site file doesn't revive an agreement that has lapsed, or move the time that it did" {
  var review = with_agreement(), wider = hillside()
  wider.limits.distance = 500
  review.adopt(wider)
  review.adopt(hillside())
  review.adopt(wider)
  expect review.revision == 6 and review.agreements[0].lapsed_at == 4
}
