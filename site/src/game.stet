// The state of the page, and the clock that drives the round.
import widgets/toasts
import ./rules/climber { ticks_a_second }
import ./rules/coach
import ./rules/commands { Command, call_for }
import ./rules/events { Event }
import ./rules/friends { Friend }
import ./rules/round { Round }
import ./wording

const tick_ms = 1000.0 / F64(ticks_a_second)

// A hidden tab gets no frames, so a longer gap than this counts as a pause.
pub const longest_frame_ms = 250.0

pub var round = Round(:lane)
pub var is_paused = false
pub var selected = Friend.bambang
pub var shows_tips = true

// Everything that has happened in this round, in order.
pub var history: List<Event> = []

pub live advice: coach.Advice? = if @shows_tips { coach.advise(@round) } else { none }

pub fn set_tips(is_on: Bool) { @shows_tips = is_on }
pub fn toggle_pause() { @is_paused = not @is_paused }
pub fn select(friend: Friend) { @selected = friend }

pub fn command(friend: Friend, wanted: Command) {
  @selected = friend
  (who, order) = call_for(@round, friend, wanted) else return
  @round.give(who, order)
}

task run_clock {
  run while not @is_paused

  var last_frame = await Window.next_frame()
  var owed_ms = 0.0
  loop {
    now = await Window.next_frame()
    owed_ms += min(now - last_frame, longest_frame_ms)
    last_frame = now
    while owed_ms >= tick_ms {
      owed_ms -= tick_ms
      tick()
    }
  }
}

fn tick() {
  before = copy @round
  @round.tick()
  @history.append(events.between(before, @round))
  explain_fall(before)
}

// One slip brings others down after it, and it's the first that the player needs to understand.
fn explain_fall(before: Round) {
  if Friend.all.any(friend => before.team.is_falling(friend)) { return }
  reason = Friend.all.filter_map(friend => wording.slip(before.team, friend)).first() else return
  if @round.falls > before.falls { toasts.show(reason, kind: :warning, duration: 6s) }
}
