import widgets/dialog
import widgets/toasts
import widgets/tooltips
import ./game
import ./views/menu { Menu }
import ./views/notes { Coach, GreaseLedger, LoadSum }
import ./views/results { Results }
import ./views/roster { Roster }
import ./views/scene { Scene }
import ./views/scoreboard { RoundButtons, Scoreboard }

view Page() {
  <main class="game light">
    <div class="stage">
      <Scene/>
      if game.screen is :playing { <Scoreboard/> }
      <div class="tools">
        if game.screen is :playing { <RoundButtons/> }
      </div>
      if game.is_paused { <p class="paused">"Paused. You can still give orders."</p> }
    </div>
    <div class="panel">
      match game.screen {
        :menu => <Menu/>
        :playing => {
          <Coach/>
          <Roster/>
          <LoadSum/>
          <GreaseLedger/>
        }
        :photo => <Results/>
      }
    </div>
    <dialog.ConfirmDialog/>
    <toasts.ToastList/>
    <tooltips.Tooltips delay={700ms}/>
  </main>
}
