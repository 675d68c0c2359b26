// What happens between sending a plan and reading the report: the wait, and then the real track.
import ./game
import ./stroke

// The parts of the wait.
pub table Phase | title: Str {
  outbound      | "Your plan is on its way to Mars"
  driving       | "The rover is driving"
  inbound       | "Its track is on the way back"
}

const seconds_per_phase = 2.2
const delay_seconds = seconds_per_phase * F64(Phase.all.size)
const replay_steps_per_second = 45.0
const closing_pause_seconds = 0.4

// A track that ends in a pit has a rover sitting still at its end, which isn't worth watching.
live moving_steps = game.drive?.track.count(rover => not rover.is_stuck) else 0

live total_seconds =
  delay_seconds + F64(@moving_steps) / replay_steps_per_second + closing_pause_seconds

var seconds_since_sent = 0.0

pub live is_busy = game.trip.stage == :sent

// Which part of the wait this is, and how much of that has passed.
pub live phase = if @is_busy {
  Phase.all.get((@seconds_since_sent / seconds_per_phase).floor().to_int_clamped(0, 99))
} else {
  none
}

pub live phase_progress = (@seconds_since_sent / seconds_per_phase).floor_mod(1.0)

// How many steps of the real track have arrived.
pub live steps_received: F64? = if game.is_drawing or @phase is not none {
  none
} else if not @is_busy {
  F64(@moving_steps)
} else {
  min((@seconds_since_sent - delay_seconds) * replay_steps_per_second, F64(@moving_steps))
}

pub fn send() {
  if not game.has_line { return }
  stroke.drop()
  game.send()
}

// The first skip ends the wait, and the second ends the replay.
pub fn skip_ahead() {
  @seconds_since_sent = if @phase is none { @total_seconds } else { delay_seconds }
}

task listen {
  run while @is_busy
  restart on game.plan_resets

  @seconds_since_sent = 0.0
  var last_frame = await Window.next_frame()
  while @seconds_since_sent < @total_seconds {
    now = await Window.next_frame()

    // A hidden tab gets no frames. The gap is limited so that nobody misses the drive.
    @seconds_since_sent += min(now - last_frame, 250.0) / 1000.0
    last_frame = now
  }

  game.receive()
}
