// The wait for the speed of light.
import ../game
import ../radio { Phase }

table remarks(phase: Phase) -> List<Text> {
  :outbound => [
    "Someone has put the kettle on.",
    "You have just thought of a better route.",
    "Light is going as fast as it can.",
    "The intern is looking for the Unsend button.",
    "The lucky peanuts are going round.",
    "Your call is important to Mars.",
    "Management asks if light could hurry.",
  ]
  :driving  => [
    "It believes in you completely.",
    "It is quite sure that it knows where it is.",
    "Top speed: a thoughtful tortoise.",
    "Leaning in your chair will not help.",
    "It has the whole planet's right of way.",
  ]
  :inbound  => [
    "Whatever happened has already happened.",
    "The tea has gone cold.",
    "Two press releases have been drafted.",
    "Everyone is pretending to read e-mail.",
    "A pigeon has been asked to leave the dish.",
    "The flight director has run out of nails.",
  ]
}

// How far the signal is along its way from Earth to Mars.
table distance(phase: Phase, progress: F64) -> F64 {
  :outbound | _ => progress
  :driving  | _ => 1.0
  :inbound  | _ => 1.0 - progress
}

// A signal's twenty minutes are counted down, and the drive is timed by the clock on Mars.
fn clock(phase: Phase, progress: F64) -> Text {
  if phase == :driving { return "{sixtieths(9.0 + 7.0 * progress)} on Mars" }
  "{sixtieths(20.0 * (1.0 - progress))} to go"
}

fn sixtieths(amount: F64) -> Text {
  parts = (amount * 60.0).to_int_clamped()
  "{(parts / 60).zero_pad(2)}:{(parts % 60).zero_pad(2)}"
}

expect clock(:outbound, 0.0) == "20:00 to go" and clock(:inbound, 0.875) == "02:30 to go"
expect clock(:driving, 0.5) == "12:30 on Mars"

pub view Delay() {
  if radio.phase is some(phase) {
    choices = remarks(phase)
    <div class="delay">
      <h3 id="phase">{phase.title}</h3>
      <Planets distance={distance(phase, radio.phase_progress)}/>
      <p class="clock" aria-hidden="true">{clock(phase, radio.phase_progress)}</p>
      <p class="remark" role="status">{choices[(game.trip.sol + game.trip.seed) % choices.size]}</p>
    </div>
  }

  if radio.is_busy {
    <button class="skip" autofocus on.click={radio.skip_ahead()}>"Skip ahead"</button>
  }
}

view Planets(distance: F64) {
  // The signal follows the same parabola as the dotted path.
  live x = 92.0 + 330.0 * distance
  live y = 80.0 - 220.0 * distance * (1.0 - distance)

  <svg viewBox="0 0 500 140" aria-hidden="true">
    for star in 1..=36 {
      <circle cx={star * star * 61 % 499} cy={star * 53 % 139} r="0.8" fill="#fff8"/>
    }
    <path
      d="M92 80 Q257 -30 422 80"
      fill="none"
      stroke="#fff6"
      stroke-dasharray="1 7"
      stroke-width="2"
      stroke-linecap="round"
    />
    <circle cx="56" cy="94" r="39" fill="#5aa9ff30"/>
    <circle cx="56" cy="94" r="34" fill="#3577d4"/>
    <path
      d="M34 73l17-9 11 6-7 10-8 3 3 9 14 4 4 10-10 17-5-15-7-12-12-10zM76 74l10 10 2 16-9-4-6-12z"
      fill="#6fce8a"
    />
    <path d="M56 60a34 34 0 0 1 0 68a48 48 0 0 0 0-68" fill="#0004"/>
    <circle cx="448" cy="92" r="27" fill="#ff8a5530"/>
    <circle cx="448" cy="92" r="23" fill="#d9683a"/>
    <path d="M432 92l12-5 9 6 11-2-5 10-14 2z" fill="#9c4224"/>
    <ellipse cx="448" cy="72" rx="8" ry="3" fill="#ffeede"/>
    <path d="M448 69a23 23 0 0 1 0 46a33 33 0 0 0 0-46" fill="#0004"/>
    <circle cx={@x} cy={@y} r="11" fill="#ffd75e40"/>
    <circle cx={@x} cy={@y} r="4.5" fill="var(--target)"/>
  </svg>
}
