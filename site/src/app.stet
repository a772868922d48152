import widgets/toasts
import widgets/tooltips
import ./game
import ./views/notes { Coach, GreaseLedger, LoadSum }
import ./views/roster { Roster }
import ./views/scene { Scene }
import ./views/scoreboard { PauseButton, Scoreboard }

view Page() {
  <main class="game light">
    <div class="stage">
      <Scene/>
      <Scoreboard/>
      <div class="tools"><PauseButton/></div>
      if game.is_paused { <p class="paused">"Paused. You can still give orders."</p> }
    </div>
    <div class="panel">
      <Coach/>
      <Roster/>
      <LoadSum/>
      <GreaseLedger/>
    </div>
    <toasts.ToastList/>
    <tooltips.Tooltips delay={700ms}/>
  </main>
}
