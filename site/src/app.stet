import widgets/dialog
import widgets/toasts
import widgets/tooltips
import ./game
import ./keys
import ./views/help { Help, HelpButton }
import ./views/menu { Menu }
import ./views/notes { Coach, GreaseLedger, LoadSum }
import ./views/results { Results }
import ./views/roster { Roster }
import ./views/scene { Scene }
import ./views/scoreboard { MuteButton, RoundButtons, Scoreboard }

view Page() {
  <main class="game light" on.keydown={keys.press(event)}>
    <div class="stage">
      <Scene/>
      if game.screen is :playing { <Scoreboard/> }
      <div class="tools">
        if game.screen is :playing { <RoundButtons/> }
        if game.screen is not :photo {
          <MuteButton/>
          <HelpButton/>
        }
      </div>
      if game.is_paused { <p class="paused">"Paused. You can still give orders."</p> }
    </div>
    <div class="panel">
      match game.screen {
        :menu => <Menu/>
        :playing => {
          <Coach/>
          <Roster/>
          <LoadSum/>
          <GreaseLedger/>
        }
        :photo => <Results/>
      }
    </div>
    if game.is_reading_help { <Help/> }
    <dialog.ConfirmDialog/>
    if game.screen is :playing and not game.is_reading_help { <toasts.ToastList/> }
    <tooltips.Tooltips delay={700ms}/>
  </main>
}
