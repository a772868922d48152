// What's written around the cards: the coach's tips, the sum behind a load, and where the grease
// is.
import /site/src/game
import /site/src/wording

pub view Coach() {
  <div class="coach">
    <p aria-live="polite">
      if game.round.is_over() {
        "That's the end of the round. Gather for the photo!"
      } else if game.advice is some(advice) {
        {advice.words}
      } else {
        "You're on your own. Wipe, stack, and watch the bars."
      }
    </p>
    <label>
      <input
        type="checkbox"
        role="switch"
        checked={game.shows_tips}
        on.change={game.set_tips(checked)}
      />
      "Tips"
    </label>
  </div>
}

pub view LoadSum() {
  <p class="sum">{wording.load_sum(game.round.team, game.selected)}</p>
}

pub view GreaseLedger() {
  live grams = game.round.team.grease.in_grams()
  live rows = [
    ("Pole", @grams.pole),
    ("Shirts", @grams.shirts),
    ("Hands", @grams.hands),
    ("Ground", @grams.ground),
  ]

  <section class="ledger" aria-label="Where the grease is">
    <h3>"Grease"</h3>
    <div class="bar">
      for i, (_, amount) in @rows key i { <i style.flex-grow={amount}></i> }
    </div>
    <ul>
      for i, (place, amount) in @rows key i { <li>"{place} {amount.with_commas()} g"</li> }
    </ul>
  </section>
}
