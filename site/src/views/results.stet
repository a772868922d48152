// What the team brought down.
import /site/src/game
import /site/src/rules/poles { Pole }
import /site/src/wording
import ./menu { Stars }
import ./scene

pub view Results() {
  live round = game.round
  live next_pole = Pole.all.get(Int(@round.pole) + 1)

  <div class="results" tabindex="-1" autofocus>
    <header>
      <Stars count={@round.prizes.stars()}/>
      <h1>{wording.verdict(@round)}</h1>
      <p class="story">{wording.story(@round)}</p>
    </header>
    <ul>
      for i, hung in @round.prizes.all key i {
        taker = hung.taker else continue
        <li>
          <b>{hung.prize.title}</b> <small>{taker.title}</small> <span>
            {wording.rupiah(hung.prize.rupiah)}
          </span>
        </li>
      }
    </ul>
    <p class="total">
      if game.is_record { <span class="badge success">"New best"</span> }
      <b>{wording.rupiah(@round.prizes.rupiah_won())}</b>
    </p>
    if @next_pole is some(pole) and @round.prizes.stars() >= 2 {
      <button class="primary big" on.click={game.start(pole)}>"On to the {pole.title}"</button>
    }
    <div class="choices">
      <button on.click={game.start(@round.pole)}>"Try again"</button>
      <button on.click={game.show_menu(@round.pole)}>"Choose a pole"</button>
      <button disabled={not scene.is_photo_finished} on.click={await scene.save_photo()}>
        "Save photo"
      </button>
    </div>
  </div>
}
