// The passing of the day. Time stands still at dawn until the spring is opened, and the oasis
// itself only changes when the next dawn comes.
import widgets/toasts
import ./game
import ./hand
import ./rules/goal { Goal }
import ./rules/rota { day_minutes }
import ./rules/round { Turn }

const seconds_per_day = 12.0

pub type Phase = dawn | flowing | paused

pub var phase = Phase.dawn
pub var minute = 0.0

// The last goal has just been met.
pub var is_feast = false

pub live whole_minute = @minute.floor().to_int_clamped(0, day_minutes - 1)

pub live turn: Turn? = if @phase == :dawn {
  none
} else {
  game.forecast.round.turn_at(@whole_minute)
}

// Every turn that ends by this minute is over.
pub live done_until = @turn?.start else 0

pub fn open_or_pause() {
  hand.drop_pick()
  @phase = if @phase == :flowing { :paused } else { :flowing }
}

// At dawn, this opens the spring and passes the whole day.
pub fn finish() {
  if @phase == :dawn { open_or_pause() }
  aim = game.oasis.goal()
  if not game.end_day() { return }
  if aim is some(goal) and game.oasis.goal() != goal { celebrate(goal) }
}

fn celebrate(goal: Goal) {
  @is_feast = game.oasis.goal() is none
  toasts.show(
    "{goal.title}! The goal is met, and you have {goal.reward} baskets more.",
    kind: :success,
  )
}

pub fn end_feast() { @is_feast = false }

pub fn rewind() { (@phase, @minute, @is_feast) = (:dawn, 0.0, false) }

task flow {
  run while @phase == :flowing

  var last_frame = await Window.next_frame()
  loop {
    now = await Window.next_frame()

    // A hidden tab gets no frames, and the day shouldn't pass unseen.
    seconds = min(now - last_frame, 250.0) / 1000.0
    last_frame = now
    @minute += F64(day_minutes) * seconds / seconds_per_day
    if @minute >= F64(day_minutes) { finish() }
  }
}
