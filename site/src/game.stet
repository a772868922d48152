// The state of the page, and the clock that drives the round.
import ./rules/climber { ticks_a_second }
import ./rules/commands { Command, call_for }
import ./rules/friends { Friend }
import ./rules/round { Round }

const tick_ms = 1000.0 / F64(ticks_a_second)

// A hidden tab gets no frames, so a longer gap than this counts as a pause.
pub const longest_frame_ms = 250.0

pub var round = Round(:lane)
pub var is_paused = false
pub var selected = Friend.bambang

pub fn toggle_pause() { @is_paused = not @is_paused }
pub fn select(friend: Friend) { @selected = friend }

pub fn command(friend: Friend, wanted: Command) {
  @selected = friend
  (who, order) = call_for(@round, friend, wanted) else return
  @round.give(who, order)
}

task run_clock {
  run while not @is_paused

  var last_frame = await Window.next_frame()
  var owed_ms = 0.0
  loop {
    now = await Window.next_frame()
    owed_ms += min(now - last_frame, longest_frame_ms)
    last_frame = now
    while owed_ms >= tick_ms {
      owed_ms -= tick_ms
      @round.tick()
    }
  }
}
