// The canvas that shows the round.
import browser
import /site/src/art/stage { Stage }
import /site/src/game
import /site/src/rules/friends { Friend }
import /site/src/wording

// Whether the canvas shows the finished photo, which is what would be saved.
pub var is_photo_finished = false

pub fn save_photo() {
  canvas = document.element("canvas#scene")
  picture = await canvas.blob("image/png") else return
  Files.download(File([picture], "up-the-greased-pole.png", type: "image/png"))
}

pub view Scene() {
  var stage = Stage(game.round)

  // Which round is on the stage, and how much of its history the stage has reacted to.
  var round_shown = game.round_number
  var events_shown = 0

  fn catch_up() {
    if @round_shown != game.round_number {
      @stage.begin(game.round)
      @round_shown = game.round_number
      @events_shown = 0
    }

    for event in game.history[@events_shown..] { @stage.react(event) }
    @events_shown = game.history.size
    if game.screen is :photo { @stage.gather_for_photo() }
  }

  fn animate(canvas: HTMLCanvasElement) {
    var last_frame = await Window.next_frame()
    loop {
      now = await Window.next_frame()
      seconds = min(now - last_frame, game.longest_frame_ms) / 1000.0
      last_frame = now
      catch_up()
      if game.is_running { @stage.advance(game.round, seconds) }
      selected: Friend? = if game.screen is :playing { game.selected } else { none }
      @stage.draw(canvas, game.round, selected, game.is_paused)
      @is_photo_finished = @stage.is_photo_finished()
    }
  }

  // A click is only a shortcut, since each friend's card can select them too.
  <div
    role="presentation"
    on.click={if @stage.friend_at(event) is some(friend) { game.select(friend) }}
  >
    <canvas
      id="scene"
      role="img"
      aria-label={
        if game.screen is :photo { wording.photo(game.round) } else { wording.scene(game.round) }
      }
      on.mount={await animate(element)}
    ></canvas>
  </div>
}
