// The state of the page, and the clock that drives the round.
import storage
import widgets/dialog
import widgets/toasts
import ./rules/climber { ticks_a_second }
import ./rules/coach
import ./rules/commands { Command, call_for }
import ./rules/events { Event }
import ./rules/friends { Friend }
import ./rules/poles { Pole }
import ./rules/records { Records, score_of }
import ./rules/round { Round }
import ./sound
import ./wording

const tick_ms = 1000.0 / F64(ticks_a_second)

// A hidden tab gets no frames, so a longer gap than this counts as a pause.
pub const longest_frame_ms = 250.0

// Behind the menu, the coach plays a round of its own.
pub type Screen = menu | playing | photo

pub var screen = Screen.menu
pub var round = coach.warmed_up(:lane)

// This changes whenever `round` is replaced by another.
pub var round_number = 0

// Everything that has happened in this round, in order.
pub var history: List<Event> = []

pub var is_paused = false
pub var is_reading_help = false
pub var selected = Friend.bambang
pub var shows_tips = true
pub var is_record = false

live saved_records = storage.slot("records", Records {})
pub live best_scores = @saved_records.value

pub live is_running = not @is_paused and not @is_reading_help and not give_up.running

pub live advice: coach.Advice? = if @shows_tips and not @round.is_over() {
  coach.advise(@round)
} else {
  none
}

fn show(next: Screen, take fresh: Round) {
  @screen = next
  @round = fresh
  @round_number += 1
  @history = []
  @is_paused = false
  warn.stop()
}

pub fn show_menu(pole: Pole) { show(:menu, coach.warmed_up(pole)) }

pub fn start(pole: Pole) {
  show(:playing, Round(pole))
  @selected = :bambang
  @shows_tips = pole is :lane
  sound.gong()
}

pub fn set_tips(is_on: Bool) { @shows_tips = is_on }
pub fn show_help(is_open: Bool) { @is_reading_help = is_open }
pub fn toggle_pause() { @is_paused = not @is_paused }
pub fn select(friend: Friend) { @selected = friend }

pub fn command(friend: Friend, wanted: Command) {
  @selected = friend
  (who, order) = call_for(@round, friend, wanted) else return
  @round.give(who, order)
  sound.order_given()
}

pub action give_up() {
  skip if running

  detail = "The team keeps what it has won, and poses for the photo."
  if await dialog.confirm(
    "Call it a day?",
    detail: detail,
    accept: "Take the photo",
    decline: "Keep climbing",
  ) {
    @round.call_it_a_day()
  }
}

task run_clock {
  run while @is_running and @screen is not :photo

  var last_frame = await Window.next_frame()
  var owed_ms = 0.0
  loop {
    now = await Window.next_frame()
    owed_ms += min(now - last_frame, longest_frame_ms)
    last_frame = now
    while owed_ms >= tick_ms {
      owed_ms -= tick_ms
      tick()
    }
  }
}

fn tick() {
  if @screen is :menu { coach.follow_at_menu_pace(edit @round) }
  before = copy @round
  @round.tick()
  news = events.between(before, @round)
  @history.extend(news)
  if @screen is :playing {
    for event in news { sound.announce(event) }
    explain_fall(before)
  }
}

// One slip brings others down after it, and it's the first that the player needs to understand.
fn explain_fall(before: Round) {
  if Friend.all.any(friend => before.team.is_falling(friend)) { return }
  reason = Friend.all.filter_map(friend => wording.slip(before.team, friend)).first() else return
  if @round.falls > before.falls { warn(reason) }
}

// Only a toast with a button can be taken away early, as it has to be when its round is replaced.
action warn(reason: Text) {
  overlap if running

  _ = await toasts.show_with_button(reason, "OK", kind: :warning, duration: 6s)
}

task finish_round {
  run while @screen is :playing and @round.is_over()

  (pole, score) = (@round.pole, score_of(@round))
  @is_record = @saved_records.change(it => it.enter(pole, score))

  // The last prize gets its moment, and a late click on an order doesn't land on "Try again".
  if not @round.is_called_off { await sleep(2s) }
  @is_paused = false
  sound.gong()
  @screen = :photo
}

task repeat_demonstration {
  run while @screen is :menu and @round.is_over()

  await sleep(3s)
  show(:menu, Round(@round.pole))
}
