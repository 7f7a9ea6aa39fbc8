fn at(x: Coordinate, y: Coordinate) -> Point { Point { x, y } }

const runway = Runway { from: Point { x: 0, y: 0 }, to: Point { x: 2000, y: 0 } }

test "a speaker may drive a flock outward, but not toward the runway" {
  expect runway.is_driven_away(at(500, 200), speaker: at(500, 80))
  expect runway.is_driven_away(at(500, 200), speaker: at(500, -80))
  expect not runway.is_driven_away(at(500, 200), speaker: at(500, 300))
  expect not runway.is_driven_away(at(500, -200), speaker: at(900, -201))
}

test "a near miss of the runway's end is ruled out too" {
  expect not runway.is_driven_away(at(2050, 100), speaker: at(2050, 300))
  expect runway.is_driven_away(at(2050, 100), speaker: at(1900, 100))
}

test "a flock on the runway may be driven off it, but not along it" {
  expect runway.is_driven_away(at(each(0, 700, 2000), 0), speaker: at(600, each(-80, 80)))
  expect not runway.is_driven_away(at(700, 0), speaker: at(-100, 0))
}

test "a flock that's right at the speaker could go any way" {
  place = at(each(-50, 500, 2050), each(0, 80))
  expect not runway.is_driven_away(place, speaker: place)
}

test "the map's far corners don't overflow" {
  far = 100_000_000
  diagonal = Runway { from: at(-far, -far), to: at(far, far) }
  expect diagonal.is_driven_away(at(-far, far), speaker: at(far, -far))
  expect not at(-far, -far).is_within(far, of: at(far, far))
}

expect at(0, 0).is_within(5, of: at(3, -4)) and not at(0, 0).is_within(4, of: at(3, -4))

// The distance from a place to the runway, found with floats.
fn distance(line: Runway, x: F64, y: F64) -> F64 {
  (dx, dy) = (F64(line.to.x - line.from.x), F64(line.to.y - line.from.y))
  (px, py) = (x - F64(line.from.x), y - F64(line.from.y))
  share = ((px * dx + py * dy) / (dx * dx + dy * dy)).clamp(0.0, 1.0)
  ((px - share * dx).powi(2) + (py - share * dy).powi(2)).sqrt()
}

test "a speaker is allowed exactly when the flock's first step takes it farther away" {
  line = Runway { from: at(-1, 0), to: each(at(2, 0), at(-1, 2), at(2, 1), at(-3, -2)) }
  places = List.filled_by(81, i => at(i % 9 - 4, i / 9 - 4))
  for flock in places {
    for speaker in places {
      (x, y) = (F64(flock.x), F64(flock.y))
      (dx, dy) = (x - F64(speaker.x), y - F64(speaker.y))
      gain = distance(line, x + dx * 1e-6, y + dy * 1e-6) - distance(line, x, y)
      is_along = line.from.to(line.to).cross(speaker.to(flock)) == 0
      runs_off_an_end = is_along and (flock == line.from or flock == line.to)
      expect line.is_driven_away(flock, speaker) == (gain > 1e-8 and not runs_off_an_end)
    }
  }
}

test "remoteness is exact on a slanting runway, and on the largest" {
  slanting = Runway { from: Point { x: 0, y: 0 }, to: Point { x: 300, y: 400 } }
  (x, y) = each((34, 37), (26, 43), (-5, 0), (0, -5), (305, 400), (303, 404))
  place = Point { x: Coordinate(x), y: Coordinate(y) }
  expect slanting.remoteness(place) == (5 * 500).pow(2)

  far = 100_000_000
  largest = Runway { from: Point { x: -far, y: -far }, to: Point { x: far, y: far } }
  expect largest.remoteness(Point { x: far, y: -far })
    > largest.remoteness(Point { x: far - 1, y: -far })
}
