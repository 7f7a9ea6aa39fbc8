// The airfield's map, and which way a speaker drives a flock.
import json { Json }

// Metres from any origin. The range takes in any national grid, and keeps the products below exact.
pub type Coordinate = Int where -100_000_000 <= it <= 100_000_000

// x runs east, and y runs north.
pub data Point is Json { x: Coordinate, y: Coordinate }

// The two ends of the centre line.
pub data Runway is Json { from: Point, to: Point }
  where from != to, "the runway's ends have to differ"

type Span = Int where -200_000_000 <= it <= 200_000_000
data Vector { x: Span, y: Span }

fn Point.to(self, other: Point) -> Vector { Vector { x: other.x - @x, y: other.y - @y } }

fn Vector.dot(self, other: Vector) -> Int { @x * other.x + @y * other.y }

// Positive if `other` points to this vector's left, and negative if to its right.
fn Vector.cross(self, other: Vector) -> Int { @x * other.y - @y * other.x }

pub fn Point.is_within(self, metres: Coordinate, of: Point) -> Bool {
  gap = @to(of)
  gap.dot(gap) <= metres * metres
}

// Grows with the distance from the centre line. It's that distance times the line's length,
// squared, which is a whole number, so two places that are equally near always tie.
pub fn Runway.remoteness(self, place: Point) -> i128 {
  (length, first, second) = (@from.to(@to), @from.to(place), @to.to(place))
  if length.dot(first) < 0 { return i128(first.dot(first)) * length.dot(length) }
  if length.dot(second) > 0 { return i128(second.dot(second)) * length.dot(length) }
  side = i128(length.cross(first))
  side * side
}

// Whether birds that fly straight away from the speaker get farther from the runway. For a flock
// that's right at the speaker there's no telling, so the answer is no. A flock that's on the centre
// line has to be driven sideways, even at the very end.
pub fn Runway.is_driven_away(self, flock: Point, speaker: Point) -> Bool {
  flight = speaker.to(flock)
  length = @from.to(@to)

  // Beyond either end, that end is the nearest part of the runway.
  if length.dot(@from.to(flock)) < 0 { return flight.dot(@from.to(flock)) > 0 }
  if length.dot(@to.to(flock)) > 0 { return flight.dot(@to.to(flock)) > 0 }

  side = length.cross(@from.to(flock))
  drift = length.cross(flight)
  if side > 0 { drift > 0 } else if side < 0 { drift < 0 } else { drift != 0 }
}

// Whether the flock is on a straight line from the speaker to some point of the runway, and short
// of that point. Those places are the weighted averages of the speaker and the runway's two ends.
pub spec fn lies_between(flock: Point, speaker: Point, runway: Runway) -> Bool {
  any s: Int, a: Int, b: Int { is_average(flock, speaker, runway, s, a, b) }
}

spec fn is_average(flock: Point, speaker: Point, runway: Runway, s: Int, a: Int, b: Int) -> Bool {
  s > 0
    and a >= 0
    and b >= 0
    and (s + a + b) * flock.x == s * speaker.x + a * runway.from.x + b * runway.to.x
    and (s + a + b) * flock.y == s * speaker.y + a * runway.from.y + b * runway.to.y
}

pub proof fn driven_away_is_not_between(flock: Point, speaker: Point, runway: Runway) {
  claim if runway.is_driven_away(flock, speaker) { not lies_between(flock, speaker, runway) }

  prove every s: Int, a: Int, b: Int {
    if is_average(flock, speaker, runway, s, a, b) { not runway.is_driven_away(flock, speaker) }
  } by {
    average_is_not_driven_away(flock, speaker, runway, s, a, b)
  }
}

// Seen from the flock, the flight is a sum of the directions to the runway's ends. So in each of
// is_driven_away's three cases, its product has the wrong sign.
proof fn average_is_not_driven_away(
  flock: Point,
  speaker: Point,
  runway: Runway,
  s: Int,
  a: Int,
  b: Int,
) {
  claim if is_average(flock, speaker, runway, s, a, b) { not runway.is_driven_away(flock, speaker) }

  if not is_average(flock, speaker, runway, s, a, b) { return }
  flight = speaker.to(flock)
  length = runway.from.to(runway.to)
  first = runway.from.to(flock)
  second = runway.to.to(flock)

  // The flight, in terms of where the flock is from each end.
  prove s * flight.x == -a * first.x - b * second.x and s * flight.y == -a * first.y - b * second.y

  // Beyond the first end.
  opposes(s, flight.dot(first), a, first.dot(first), b, first.dot(second))

  // Beyond the second end.
  prove s * flight.dot(second) == -a * first.dot(second) - b * second.dot(second)

  // As at the first end, that gives the product the wrong sign.
  opposes(s, flight.dot(second), a, first.dot(second), b, second.dot(second))

  // Alongside the runway.
  opposes(s, length.cross(flight), a, length.cross(first), b, length.cross(first))
}

proof fn opposes(s: Int, x: Int, a: Int, y: Int, b: Int, z: Int) {
  require s > 0, a >= 0, b >= 0, s * x == -a * y - b * z
  claim if y >= 0 and z >= 0 { x <= 0 }
  claim if y <= 0 and z <= 0 { x >= 0 }
}
