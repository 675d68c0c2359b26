// How one possible rover takes one step along the player's line.
import ./dice { Dice }
import ./grid { Point, Segment }
import ./terrain { Ground, Landmark, is_clear_view, on_the_map, touches }
import ./vector { Vector }

// The typical slip, as a share of the distance driven.
const rock_slip = 0.03
const sand_slip = 0.15

// A wheel that's slipping one way keeps doing so for a while. The two squares add up to 1, so the
// slip stays the same size on average.
const slip_kept = 0.96
const slip_renewed = 0.28

// A rover that has fallen behind its line can hurry, at up to this many meters a step.
const longest_stride = 9.0
const cliff_clearance = 2.5

// Each step in sight of a landmark leaves this share of the rover's drift.
pub const drift_left_by_a_sighting = 0.82
claim 0.0 <= drift_left_by_a_sighting < 1.0

pub data Rover {
  position: Point,
  // How far the rover is from where it believes that it is.
  drift: Vector = Vector {},
  // How its wheels are slipping, with x forward and y to the right.
  slip: Vector,
  dice: Dice,
  is_stuck: Bool = false,
  is_touching_cliff: Bool = false,
  // The index of the landmark that corrected it on its latest step.
  sighting: Int? = none,
}

pub fn Rover.new(position: Point, take dice: Dice) -> Rover {
  slip = roll_slip(edit dice)
  Rover { position, slip, dice }
}

fn roll_slip(edit dice: Dice) -> Vector {
  forward = dice.roll_bell()
  Vector(forward, dice.roll_bell())
}

pub fn Rover.stepped(self, ground: Ground, landmarks: [Landmark], waypoint: Vector) -> Rover {
  spec path = Segment { from: @position, to: result.position }
  claim if @is_stuck { identical(result, self) }
  claim result.is_stuck == (@is_stuck or touches(path, ground.pits))
  claim result.position == @position or not touches(path, ground.cliffs)

  if @is_stuck { return self }
  var rover = @driven(ground, waypoint)
  if not rover.is_stuck { rover.look_around(ground, landmarks) }
  rover
}

// A rover with no clear view ends its step just as it would on a map that had no landmarks at all.
// One that has a view, and is still moving, loses some of its drift, and nothing else changes.
pub proof fn only_a_clear_view_corrects(
  rover: Rover,
  ground: Ground,
  landmarks: [Landmark],
  waypoint: Vector,
) {
  require not rover.is_stuck

  spec unaided = rover.driven(ground, waypoint)
  spec aided = rover.stepped(ground, landmarks, waypoint)
  spec has_view = any landmark in landmarks { is_clear_view(ground, unaided.position, landmark) }
  spec drift = unaided.drift * drift_left_by_a_sighting

  claim if not has_view { identical(aided, rover.stepped(ground, [], waypoint)) }
  claim if has_view and not aided.is_stuck {
    identical(aided, Rover { ..unaided, drift, sighting: aided.sighting })
  }

  // The beams on the map join a landmark to just the rovers that it corrects.
  claim (aided.sighting is not none) == (has_view and not aided.is_stuck)
  claim if aided.sighting is some(index) {
    0 <= index < landmarks.size and is_clear_view(ground, aided.position, landmarks[index])
  }
}

// The rover steers for where it believes that the waypoint is, and can't feel its wheels slip.
fn Rover.driven(take self, ground: Ground, waypoint: Vector) -> Rover {
  start = @position
  stride = (waypoint + @drift - start.meters()).limited_to(longest_stride)
  @slip = @slip * slip_kept + roll_slip(edit @dice) * slip_renewed
  looseness = if ground.is_sandy(start) { sand_slip } else { rock_slip }
  skid = (stride * @slip.x + stride.turned_right() * @slip.y) * looseness
  @drift += skid

  move = slide(ground, start, start.meters() + stride + skid)
  @position = move.end
  @is_touching_cliff = move.cliff_normal is not none
  @is_stuck = ground.has_pit_across(Segment(start, move.end))
  @sighting = none

  // A bump tells the rover that it's at the cliff, but not how far along the cliff it is.
  if move.cliff_normal is some(normal) { @drift -= normal * @drift.dot(normal) }
  self
}

data Move { end: Point, cliff_normal: Vector? }

// Goes as near to `wanted` as the cliffs allow. In a corner, sliding along one face may lead into
// another, and after a few such tries the rover stays where it is.
fn slide(ground: Ground, start: Point, wanted: Vector) -> Move {
  claim result.end == start or not touches(Segment { from: start, to: result.end }, ground.cliffs)

  var aim = wanted
  var cliff_normal: Vector? = none
  for _ in 0..4 {
    end = Point.nearest(on_the_map(aim))
    face = ground.cliff_across(Segment(start, end)) else return Move { end, cliff_normal }
    normal = normal_toward(face, start)
    aim += normal * (cliff_clearance - (aim - face.from.meters()).dot(normal))
    cliff_normal = normal
  }

  Move { end: start, cliff_normal }
}

fn normal_toward(face: Segment, point: Point) -> Vector {
  right = (face.to.meters() - face.from.meters()).turned_right().with_length(1.0)
  if face.side(point) > 0 { right } else { -right }
}

fn Rover.look_around(edit self, ground: Ground, landmarks: [Landmark]) {
  @sighting = landmarks.find_where(landmark => ground.can_see(@position, landmark))
  if @sighting is not none { @drift *= drift_left_by_a_sighting }
}
