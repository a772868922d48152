// The first screen: what the game is, and a choice of poles.
import /site/src/game
import /site/src/rules/poles { Pole }
import /site/src/wording

pub view Menu() {
  <div class="menu">
    <hgroup>
      <p>"Panjat pinang"</p>
      <h1>"Up the Greased Pole"</h1>
    </hgroup>
    <p>
      "Six friends, one slippery palm trunk, and prizes at the top. Stack them up, wipe the grease away, "
      "and swap out tired shoulders before the sun goes down."
    </p>
    <div class="poles" role="group" aria-label="Poles">
      for pole in Pole.all { <PoleChoice pole={pole}/> }
    </div>
    <button class="primary big" autofocus on.click={game.start(game.round.pole)}>
      "Start climbing"
    </button>
  </div>
}

view PoleChoice(pole: Pole) {
  live best = game.best_scores.best(pole)

  <button
    class="plain pole"
    id={pole.name}
    aria-pressed={game.round.pole == pole}
    on.click={if game.round.pole != pole { game.show_menu(pole) }}
  >
    <b>{pole.title}</b>
    <Stars count={@best?.stars else 0}/>
    <small>{wording.pole(pole)}</small>
    if @best is some(best) { <small class="best">"Best: {wording.score(best)}"</small> }
  </button>
}

pub view Stars(count: Int) {
  <span class="stars" role="img" aria-label="{count} of 3 stars">
    for star in 1..=3 { <span class.earned={star <= count}>"★"</span> }
  </span>
}
