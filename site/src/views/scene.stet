// The canvas that shows the round.
import browser
import /site/src/art/stage { Stage }
import /site/src/game
import /site/src/wording

pub view Scene() {
  var stage = Stage(game.round)

  fn animate(canvas: HTMLCanvasElement) {
    var last_frame = await Window.next_frame()
    loop {
      now = await Window.next_frame()
      seconds = min(now - last_frame, game.longest_frame_ms) / 1000.0
      last_frame = now
      if not game.is_paused { @stage.advance(game.round, seconds) }
      @stage.draw(canvas, game.round, game.selected)
    }
  }

  <canvas
    id="scene"
    role="img"
    aria-label={wording.scene(game.round)}
    on.click={if @stage.friend_at(event) is some(friend) { game.select(friend) }}
    on.mount={await animate(element)}
  ></canvas>
}
