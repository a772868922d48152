import browser
import ./art/stage { Stage }
import ./rules/coach
import ./rules/round { Round }

var round = Round(:final)

// The coach plays by itself, so that there's something to watch.
task play {
  loop {
    await sleep(50ms)
    if @round.ticks % 10 == 0 and coach.advise(@round).call is some((friend, order)) {
      @round.give(friend, order)
    }

    @round.tick()
  }
}

fn animate(canvas: HTMLCanvasElement) {
  var stage = Stage(@round)
  var last_frame = await Window.next_frame()
  loop {
    now = await Window.next_frame()
    stage.advance(@round, min(now - last_frame, 250.0) / 1000.0)
    last_frame = now
    stage.draw(canvas, @round)
  }
}

view Page() {
  <main class="game light">
    <div class="stage">
      <canvas role="img" aria-label="The pole" on.mount={await animate(element)}></canvas>
    </div>
  </main>
}
