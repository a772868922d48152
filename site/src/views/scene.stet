// The canvas that shows the round.
import browser
import /site/src/art/stage { Stage }
import /site/src/game
import /site/src/wording

pub view Scene() {
  var stage = Stage(game.round)

  // How much of the round's history the stage has reacted to.
  var events_shown = 0

  fn animate(canvas: HTMLCanvasElement) {
    var last_frame = await Window.next_frame()
    loop {
      now = await Window.next_frame()
      seconds = min(now - last_frame, game.longest_frame_ms) / 1000.0
      last_frame = now
      for event in game.history[@events_shown..] { @stage.react(event) }
      @events_shown = game.history.size
      if not game.is_paused { @stage.advance(game.round, seconds) }
      @stage.draw(canvas, game.round, game.selected)
    }
  }

  // A click is only a shortcut, since each friend's card can select them too.
  <div
    role="presentation"
    on.click={if @stage.friend_at(event) is some(friend) { game.select(friend) }}
  >
    <canvas
      id="scene"
      role="img"
      aria-label={wording.scene(game.round)}
      on.mount={await animate(element)}
    ></canvas>
  </div>
}
