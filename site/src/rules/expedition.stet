// One try at a mission, sol by sol. This is the only module that knows which rover is real.
import json { Json }
import random
import ./grid { Point }
import ./logbook { Logbook }
import ./mission { Fate, Mission }
import ./plan { Plan, RoverIndex, rover_count, the_line_decides }
import ./route { meters_per_step }
import ./rover { Rover }
import ./sketch { Sketch }
import ./vector { Vector }

part expedition_proofs

// A plan counts as careful if it risks no more than one rover in a hundred.
pub const careful_risk = 3

pub type Stage = drawing | sent | received
pub Stage is Json

pub type Ending = complete | stuck | out_of_sols

// What really happened on a sol, and the risk that was showing when its plan was sent.
pub data Drive { rover: RoverIndex, track: List<Rover>, fate: Fate, risk: Int }

// The drive's track is, step for step, the one that the plan shows for its rover.
spec fn is_as_previewed(drive: Drive, plan: Plan) -> Bool {
  drive.risk == plan.risk()
    and drive.track.size == plan.frames.size
    and every step, frame in plan.frames { identical(drive.track[step], frame.cloud[drive.rover]) }
}

spec fn are_alike(a: Drive, b: Drive) -> Bool {
  a.rover == b.rover and a.risk == b.risk and identical(a.track, b.track)
}

// The plan has the map and the rovers of the sol that follows these drives.
spec fn is_planned(plan: Plan, mission: Mission, seed: u32, earlier: [Drive]) -> Bool {
  start = earlier.last()?.track.last()?.position else mission.start
  identical(plan.terrain, mission.terrain)
    and identical(plan.frames[0], blank_plan(mission, start, seed, earlier.size + 1).frames[0])
}

spec fn was_driven(
  drive: Drive,
  line: [Vector],
  mission: Mission,
  seed: u32,
  earlier: [Drive],
) -> Bool {
  drive.rover == chosen_rover(seed, earlier.size + 1) and any plan: Plan {
    is_planned(plan, mission, seed, earlier)
      and identical(plan.route().waypoints, line)
      and is_as_previewed(drive, plan)
  }
}

spec fn keeps_drives(earlier: [Drive], later: [Drive]) -> Bool {
  earlier.size <= later.size and every index, drive in earlier { identical(later[index], drive) }
}

spec fn are_samples_distinct(drives: [Drive], site_count: Int) -> Bool {
  every later, drive in drives {
    if drive.fate is :sampled(site) {
      0 <= site < site_count and every earlier in 0..later { drives[earlier].fate != drive.fate }
    }
  }
}

// Each sol goes through the three stages in order.
spec fn stages_passed(sol: Int, stage: Stage) -> Int {
  3 * (sol - 1) + match stage {
    :drawing => 0
    :sent => 1
    :received => 2
  }
}

pub type Expedition {
  pub readonly mission: Mission,
  pub readonly seed: u32,
  pub readonly sol: Int,
  pub readonly stage: Stage,
  pub readonly sketch: Sketch,
  pub readonly plan: Plan,
  pub readonly drives: List<Drive>,
  earlier_lines: List<List<Vector>>,
  real_rover: RoverIndex,
}
  // The seed picks each sol's real rover, so nothing that's drawn can change it.
  claim @real_rover == chosen_rover(@seed, @sol)
  // Each sol is driven once.
  claim @drives.size == if @stage == :received { @sol } else { @sol - 1 }
  claim @earlier_lines.size == @sol - 1
  // Every sol is planned on the mission's own map, with its own battery.
  claim identical(@plan.terrain, @mission.terrain) and @plan.max_steps == @mission.steps_per_sol
  // The first sol starts at the landing site, and each later one where the last track ended.
  claim if @sol == 1 {
    @plan.starts_at(@mission.start)
  } else {
    @drives[@sol - 2].track.last() is some(end) and @plan.starts_at(end.position)
  }
  // The plan is the line that the bends make, as far as the battery lasts.
  claim @sketch.start == @plan.frames[0].waypoint and @plan.is_drawn_along(@sketch.route)
  // The seed deals each sol's rovers, and the logbook has the line that each earlier sol drove.
  claim is_planned(@plan, @mission, @seed, @drives[..@sol - 1])
  claim every index, line in @earlier_lines {
    was_driven(@drives[index], line, @mission, @seed, @drives[..index])
  }
  // What's recorded for a sol is its real rover's previewed drive, and that's never rewritten.
  claim if @stage == :received {
    @drives[@sol - 1].rover == @real_rover and is_as_previewed(@drives[@sol - 1], @plan)
  }
  // It ends as the forecast said, whichever method records it.
  claim if @stage == :received {
    @mission.is_fate_of(
      @drives[@sol - 1].fate,
      @plan.last_frame().cloud[@real_rover],
      @sampled_sites(),
    )
  }
  claim every method { keeps_drives(old @drives, @drives) }
  claim every method { identical(@mission, old @mission) and @seed == old @seed }
  // A sol's rovers are dealt once, before anything is drawn.
  claim every method {
    if @sol == old @sol { identical(@plan.frames[0], old @plan.frames[0]) }
  }
  // Time only goes forward, so a plan that has been sent can't be taken back or changed.
  claim every method {
    0 <= stages_passed(@sol, @stage) - stages_passed(old @sol, old @stage) <= 1
  }
  claim every method {
    if @stage != :drawing {
      identical(@plan, old @plan) and identical(@sketch, old @sketch)
    }
  }
  claim if @stage != :drawing { @plan.step_count() > 0 }
  // Nothing is driven once the rover is stuck, or the spare sol is over.
  claim @sol <= @mission.sites.size + 1
  claim every index in 0..@sol - 1 { @drives[index].fate != :stuck }
  // No site gives two samples.
  claim are_samples_distinct(@drives, @mission.sites.size)

// A try's mission, seed and logbook decide its rovers, its real rover, its risks and its tracks. So
// it makes no difference that one was drawn stroke by stroke, and the other played from a logbook.
pub proof fn the_logbook_decides(a: Expedition, b: Expedition) {
  require identical(a.mission, b.mission), a.seed == b.seed, identical(a.logbook(), b.logbook())
  claim identical(a.plan, b.plan) and a.real_rover == b.real_rover
  claim a.drives.size == b.drives.size
    and every index, drive in a.drives { are_alike(drive, b.drives[index]) }

  earlier_drives_are_alike(a, b, a.sol - 1)
  the_line_decides(a.plan, b.plan, a.plan.frames.size - 1)
}

fn chosen_rover(seed: u32, sol: Int) -> Int {
  var rng = random.stream(seed, 2 * sol)
  rng.below(rover_count)
}

fn blank_plan(mission: Mission, start: Point, seed: u32, sol: Int) -> Plan {
  var rng = random.stream(seed, 2 * sol + 1)
  Plan(mission.terrain, start, mission.steps_per_sol, edit rng)
}

pub fn Expedition.new(take mission: Mission, seed: u32) -> Expedition {
  claim never panics
  claim identical(result.mission, mission) and result.seed == seed
  claim result.sol == 1 and result.stage == :drawing and result.plan.step_count() == 0

  plan = blank_plan(mission, mission.start, seed, 1)
  real_rover = chosen_rover(seed, 1)
  Expedition {
    mission,
    seed,
    sol: 1,
    stage: :drawing,
    sketch: Sketch(mission.start.meters()),
    plan,
    drives: [],
    earlier_lines: [],
    real_rover,
  }
}

pub fn Expedition.draw(edit self, sketch: Sketch) {
  require sketch.start == @plan.frames[0].waypoint
  claim never panics
  claim if old @stage == :drawing { identical(@sketch, sketch) }

  // No rover changes along the legs that the new line shares with the old one.
  claim every count in 0..=sketch.legs.size {
    if sketch.shares_legs(old @sketch, count) {
      every step in 0..min(sketch.joints[count] + 1, old @plan.frames.size) {
        identical(@plan.frames[step], old @plan.frames[step])
      }
    }
  }

  // A plan can't be changed once it has left Earth.
  claim if old @stage != :drawing { identical(self, old self) }
  claim identical(self, Expedition { ..old self, sketch: @sketch, plan: @plan })

  if @stage != :drawing { return }
  @plan.follow(sketch.route)
  @sketch = sketch
}

pub fn Expedition.send(edit self) {
  claim never panics
  claim identical(self, Expedition { ..old self, stage: @stage })
  claim @stage == if old @stage == :drawing and @plan.frames.size > 1 { :sent } else { old @stage }

  if @stage == :drawing and @plan.step_count() > 0 { @stage = :sent }
}

// The real rover's drive, which is a secret until the plan has been sent.
pub fn Expedition.downlink(self) -> Drive? {
  claim never panics
  claim (result is none) == (@stage == :drawing)
  claim if result is some(drive) {
    drive.rover == chosen_rover(@seed, @sol) and is_as_previewed(drive, @plan)
  }

  claim if result is some(drive) { drive.fate == @forecast()[drive.rover] }

  // Nobody loses a rover to a plan that showed no risk, or keeps one that was shown as doomed.
  claim if result is some(drive) and @plan.risk() == 0 { drive.fate != :stuck }
  claim if result is some(drive) and @plan.risk() == rover_count { drive.fate == :stuck }

  if @stage == :drawing { return none }
  fate = @mission.fate_of(@plan.last_frame().cloud[@real_rover], @sampled_sites())
  Drive { rover: @real_rover, track: @plan.track(@real_rover), fate, risk: @plan.risk() }
}

pub fn Expedition.receive(edit self) {
  claim never panics
  claim identical(self, Expedition { ..old self, stage: @stage, drives: @drives })
  claim if old @stage == :sent {
    @stage == :received and identical(some(@drives[@sol - 1]), (old self).downlink())
  } else {
    identical(self, old self)
  }

  if @stage != :sent { return }
  drive = @downlink() else return
  @drives.push(drive)
  @stage = :received
}

// Overnight an orbiter photographs the rover, so each sol starts with no doubt about where it is.
pub fn Expedition.begin_next_sol(edit self) {
  claim never panics
  claim if old @stage == :received and (old self).ending() is none {
    @sol == old @sol + 1 and @stage == :drawing and @plan.step_count() == 0
  } else {
    identical(self, old self)
  }

  if @stage != :received or @ending() is not none { return }
  start = @plan.last_frame().cloud[@real_rover].position
  @earlier_lines.push(@plan.route().waypoints)
  @sol += 1
  @real_rover = chosen_rover(@seed, @sol)
  @sketch = Sketch(start.meters())
  @plan = blank_plan(@mission, start, @seed, @sol)
  @stage = :drawing
}

pub fn Expedition.logbook(self) -> Logbook {
  line = @plan.route().waypoints
  Logbook { earlier_lines: @earlier_lines, line, legs: @sketch.legs, stage: @stage }
}

// How much of the line the battery doesn't last for.
pub fn Expedition.meters_out_of_reach(self) -> Int {
  claim result >= 0 and (result == 0 or @plan.meters_left() == 0)

  (@sketch.route.waypoints.size - @plan.frames.size) * meters_per_step
}

// How many rovers get stuck on each leg of the line.
pub fn Expedition.leg_risks(self) -> List<Int> {
  claim result.size == @sketch.legs.size and result.sum() == @plan.risk()
  claim every leg, risk in result {
    risk == @plan.stuck_by(@sketch.joints[leg + 1]) - @plan.stuck_by(@sketch.joints[leg])
  }

  var risks = List<Int>()
  for leg in 0..@sketch.legs.size {
    invariant risks.size == leg and risks.sum() == @plan.stuck_by(@sketch.joints[leg])

    risks.push(@plan.risk_between(@sketch.joints[leg], @sketch.joints[leg + 1]))
  }

  risks
}

// The sites that were sampled before this sol.
pub fn Expedition.sampled_sites(self) -> List<Int> {
  claim every site: Int {
    result.has(site) == any index in 0..@sol - 1 { @drives[index].fate == :sampled(site) }
  }

  @drives[..@sol - 1].filter_map(drive => if drive.fate is :sampled(site) { site } else { none })
}

// How the sol ends for each of the possible rovers.
pub fn Expedition.forecast(self) -> List<Fate> {
  claim never panics
  claim result.size == rover_count
  claim every index, rover in @plan.last_frame().cloud {
    @mission.is_fate_of(result[index], rover, @sampled_sites())
  }

  // The red dots and the figure beside them agree.
  claim result.count(fate => fate == :stuck) == @plan.risk()

  sampled = @sampled_sites()
  @plan.last_frame().cloud.map(rover => @mission.fate_of(rover, sampled))
}

pub fn Expedition.has_sampled(self, site: Int) -> Bool {
  claim result == any drive in @drives { drive.fate == :sampled(site) }

  @drives.any(drive => drive.fate == :sampled(site))
}

pub fn Expedition.sample_count(self) -> Int { @drives.count(drive => drive.fate is :sampled(_)) }

pub fn Expedition.ending(self) -> Ending? {
  spec is_stuck = any drive in @drives { drive.fate == :stuck }
  spec has_every_sample = every site in 0..@mission.sites.size { @has_sampled(site) }
  claim (result == :stuck) == is_stuck
  claim (result == :complete) == (has_every_sample and not is_stuck)
  claim (result is none)
    == (not is_stuck and not has_every_sample and @drives.size <= @mission.sites.size)

  proof counting_finds_every_sample(@drives, @mission.sites.size)
  if @drives.any(drive => drive.fate == :stuck) { return :stuck }
  if @sample_count() == @mission.sites.size { return :complete }
  if @drives.size == @mission.sol_limit() { return :out_of_sols }
  none
}

// Whether starting over would cost the player anything.
pub fn Expedition.is_under_way(self) -> Bool {
  claim never panics
  claim result == (@ending() is none and (@plan.frames.size > 1 or @drives.size > 0))

  (@sol > 1 or @plan.step_count() > 0) and @ending() is none
}

pub type Star = every_sample | on_schedule | careful

pub fn Expedition.has_earned(self, star: Star) -> Bool {
  spec is_complete = @ending() == :complete
  claim if star == :every_sample { result == is_complete }
  claim if star == :on_schedule {
    result == (is_complete and every drive in @drives { drive.fate is :sampled(_) })
  }

  claim if star == :careful {
    result == (is_complete and every drive in @drives { drive.risk <= 3 })
  }

  @ending() == :complete and match star {
    :every_sample => true
    :on_schedule => @drives.size == @mission.sites.size
    :careful => @drives.all(drive => drive.risk <= careful_risk)
  }
}

pub fn Expedition.star_count(self) -> Int {
  claim never panics
  claim result
    == Int(@has_earned(:every_sample)) + Int(@has_earned(:on_schedule)) + Int(@has_earned(:careful))

  Star.all.count(star => @has_earned(star))
}
