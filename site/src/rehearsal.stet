// The cloud's run along the line, which the map shows after each stroke and on "Rehearse".
import ./game

const steps_per_second = 70.0

// The step at which the cloud is shown. It runs along the line until it reaches the end.
pub var shown_step = 0.0

live last_step = F64(game.trip.plan.step_count())

task start_at_the_end {
  restart on game.plan_resets

  skip_to_end()
}

task run_cloud {
  run while @shown_step < @last_step

  var last_frame = await Window.next_frame()
  loop {
    now = await Window.next_frame()
    steps = (now - last_frame) / 1000.0 * steps_per_second
    @shown_step = min(@shown_step + steps, @last_step)
    last_frame = now
  }
}

pub fn start_over() { @shown_step = 0.0 }

pub fn skip_to_end() { @shown_step = @last_step }

// This is for a line that may have got shorter.
pub fn stay_on_the_line() { @shown_step = min(@shown_step, @last_step) }
