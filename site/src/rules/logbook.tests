import json
import ./expedition { Ending }
import ./helpers { at, box, click, spire }
import ./mission { Site }
import ./route { extended }
import ./terrain { Ground, Terrain }

// A small map with some of everything, and four sols.
fn mission() -> Mission {
  ground = Ground {
    sands: [box(0.0, 0.0, 130.0, 600.0)],
    pits: [box(0.0, 150.0, 960.0, 600.0)],
    cliffs: [box(60.0, 0.0, 80.0, 140.0)],
  }

  sites = [110.0, 140.0, 170.0].map(x => Site {
    name: "",
    position: at(x, 80.0),
    radius: 14,
    finding: "",
  })

  terrain = Terrain { ground, landmarks: [spire(140.0, 100.0, 25)] }
  Mission { briefing: "", terrain, start: at(100.0, 100.0), sites, steps_per_sol: 12 }
}

type Move = stroke(x: u8, y: u8) | drag(x: u8, y: u8) | clear | advance | finish_sol(x: u8, y: u8)
type Moves = List<Move> where it.size <= 10

fn make(edit trip: Expedition, move: Move) {
  match move {
    :stroke(x, y) => click(edit trip, [(Int(x), Int(y))])
    :drag(x, y) => {
      fixed = trip.sketch.legs.size
      for place in [Vector(F64(x), F64(y)), Vector(F64(y), F64(x))] {
        trip.draw(trip.sketch.dragged(fixed, place))
      }
    }
    :clear => trip.draw(trip.sketch.cleared())
    :advance => match trip.stage {
      :drawing => trip.send()
      :sent => trip.receive()
      :received => trip.begin_next_sol()
    }
    :finish_sol(x, y) => {
      make(edit trip, :stroke(x, y))
      for _ in 0..3 { make(edit trip, :advance) }
    }
  }
}

fn after(moves: [Move], seed: u32 = 1) -> Expedition {
  var trip = Expedition(mission(), seed)
  for move in moves { make(edit trip, move) }
  trip
}

fn reloaded(trip: Expedition) -> Expedition? {
  replayed(mission(), trip.seed, try json.try_decode<Logbook>(json.encode(trip.logbook())))
}

test "a try that's reloaded after every move is the same as one that's never left" (
  seed: u32,
  moves: Moves,
) {
  set_time_limit(120s)
  var stayed = after([], seed: seed), left = after([], seed: seed)
  for move in moves {
    make(edit stayed, move)
    make(edit left, move)
    left = reloaded(left) else panic("the logbook couldn't be read")
    expect left == stayed
  }
}

test "a try carries on from each of its endings" {
  ending = each(Ending.all)
  places: List<(Int, Int)> = match ending {
    :complete => [(110, 80), (140, 80), (170, 80)]
    :stuck => [(110, 80), (110, 130), (110, 200)]
    :out_of_sols => [(50, 100), (100, 110), (130, 110), (150, 110)]
  }

  trip = after(places.map(((x, y)) => Move.finish_sol(u8(x), u8(y))))
  expect trip.ending() == ending and reloaded(trip) == trip
}

test "a logbook follows from each earlier one, and from no later one that has got further" (
  moves: Moves,
) {
  var trip = after([]), earlier = List<Logbook>()
  for move in moves {
    earlier.push(trip.logbook())
    make(edit trip, move)
    now = trip.logbook()
    for past in earlier {
      has_got_further = (now.earlier_lines.size, now.stage) != (past.earlier_lines.size, past.stage)
      expect now.follows(past) and past.follows(now) == not has_got_further
    }
  }
}

test "two logbooks that have sent different plans don't follow from each other" {
  east = after([:stroke(130, 100)] + List.filled(each(1..=3), Move.advance)).logbook()
  north = after([:stroke(100, 70)] + List.filled(each(1..=3), Move.advance)).logbook()
  expect not east.follows(north)
}

type Damage =
  | no_line
  | wrong_bend
  | jump
  | wrong_start
  | too_long
  | empty_plan_sent
  | sol_missing
  | past_the_end

test "a logbook that no try could have written isn't played" {
  trip = after([:finish_sol(110, 80), :stroke(110, 130)])
  var logbook = trip.logbook()
  match each(Damage.all) {
    :no_line => logbook.line.clear()
    :wrong_bend => logbook.legs[0].bend.x += 1.0
    :jump => logbook.line[3].x += 1.0
    :wrong_start => _ = logbook.line.remove(0)
    :too_long => logbook.line = extended(trip.plan.route(), Vector(900.0, 9.0)).waypoints
    :empty_plan_sent => logbook = Logbook { ..logbook, line: logbook.line[..1], stage: :sent }
    :sol_missing => logbook.earlier_lines.clear()
    :past_the_end => logbook.earlier_lines = [after([:stroke(100, 200)]).logbook().line]
  }

  expect replayed(mission(), 1, logbook) is none
}

test "a logbook that has no bends gives the same rovers and tracks" (seed: u32, moves: Moves) {
  set_time_limit(120s)
  trip = after(moves, seed: seed)
  logbook = Logbook { ..trip.logbook(), legs: [] }.with_bends()
  opened = replayed(mission(), seed, logbook) else panic("the logbook couldn't be read")
  expect opened.plan == trip.plan and opened.drives == trip.drives
}
