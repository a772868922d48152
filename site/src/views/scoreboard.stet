// The time, the winnings and the round's buttons, which lie over the scene.
import icons { Icon }
import /site/src/game
import /site/src/sound
import /site/src/wording

pub view Scoreboard() {
  live prizes = game.round.prizes

  <div class="scoreboard">
    <h2>{game.round.pole.title}</h2>
    <p role="timer" class.late={game.round.seconds_left() <= 20}>
      {wording.clock(game.round.seconds_left())}
    </p>
    <p class="winnings">{wording.rupiah(@prizes.rupiah_won())}</p>
    <p class="tally" role="status">"{@prizes.won().size} of {@prizes.all.size} prizes"</p>
  </div>
}

pub view RoundButtons() {
  live label = if game.is_paused { "Resume" } else { "Pause" }

  <button class="icon" aria-label={@label} data-tip={@label} on.click={game.toggle_pause()}>
    <Icon name={if game.is_paused { icons.play } else { icons.pause }}/>
  </button>
  <button
    class="icon"
    aria-label="Call it a day"
    data-tip="Call it a day"
    disabled={game.round.is_over()}
    on.click={game.give_up()}
  >
    <Icon name={icons.camera}/>
  </button>
}

pub view MuteButton() {
  <button
    class="icon"
    aria-label="Mute"
    aria-pressed={sound.is_muted}
    data-tip="Mute"
    on.click={sound.toggle_mute()}
  >
    <Icon name={if sound.is_muted { icons.volume_x } else { icons.volume_2 }}/>
  </button>
}
