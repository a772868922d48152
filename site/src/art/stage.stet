// The picture of a round. It only shows what the rules have decided, and smooths over their ticks.
import browser
import /site/src/rules/round { Round }
import ./camera { Camera, Shot, whole_pole }
import ./landscape
import ./loot { Loot }
import ./pole
import ./village

pub type Stage { shot: Shot, loot: Loot, time: F64 = 0.0 }

pub fn Stage.new(round: Round) -> Stage {
  Stage { shot: whole_pole(round.pole.height), loot: Loot(round) }
}

pub fn Stage.advance(edit self, round: Round, seconds: F64) {
  @time += seconds
  @loot.advance(round, seconds)
}

pub fn Stage.draw(self, canvas: HTMLCanvasElement, round: Round) {
  camera = Camera(@shot, F64(max(canvas.client_width, 1)), F64(max(canvas.client_height, 1)))
  pen = camera.pen_for(canvas) else return
  landscape.draw(pen, camera, @time, 0.0)
  village.draw(pen, camera, @time, 0.0)
  loot.draw_hanging(pen, round, @time)
  pole.draw(pen, round.pole.height, round.team.grease)
  @loot.draw_won(pen, round, @time)
}
