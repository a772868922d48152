// A card for each friend, with how they're doing and the orders that they can be given.
import browser
import /site/src/art/camera { Camera, Shot }
import /site/src/art/face { Mood }
import /site/src/art/poses
import /site/src/game
import /site/src/keys
import /site/src/rules/climber { fresh }
import /site/src/rules/commands { Command, call_for }
import /site/src/rules/friends { Friend }
import /site/src/rules/grease { hands_capacity, shirt_capacity }
import /site/src/wording

pub view Roster() {
  <div class="roster">
    for friend in Friend.all { <Card friend={friend}/> }
  </div>
}

view Card(friend: Friend) {
  live team = game.round.team
  live climber = @team.climber(friend)

  <section
    class="friend"
    id={friend.name}
    aria-label={friend.title}
    class.selected={game.selected == friend}
  >
    <button
      class="plain portrait {friend.name}"
      aria-label="Select {friend.title}"
      aria-pressed={game.selected == friend}
      on.click={game.select(friend)}
    >
      <Portrait friend={friend} mood={poses.mood_of(@team, friend)}/>
      <b>{Int(friend) + 1}</b>
    </button>
    <header>
      <h3>{friend.title}</h3>
      <small>"{friend.weight} kg, {wording.activity(game.round, friend)}"</small>
      if @team.footing(friend) is :stack | :ground | :anchor {
        <Force label="Load" demand={@team.load(friend)} limit={@team.strength(friend)}/>
      }
      if @team.grip_needed(friend) > 0 {
        <Force label="Grip" demand={@team.grip_needed(friend)} limit={@team.grip(friend)}/>
      }
    </header>
    <div class="meters">
      <Meter label="Legs" amount={@climber.legs} full={fresh}/>
      <Meter label="Arms" amount={@climber.arms} full={fresh}/>
      <Meter
        label="Shirt"
        amount={@team.grease.on_shirt(friend)}
        full={shirt_capacity}
        is_grease={true}
      />
      <Meter
        label="Hands"
        amount={@team.grease.on_hands(friend)}
        full={hands_capacity}
        is_grease={true}
      />
    </div>
    <div class="orders">
      for command in Command.all { <OrderButton friend={friend} command={command}/> }
    </div>
  </section>
}

view Portrait(friend: Friend, mood: Mood) {
  fn paint(canvas: HTMLCanvasElement) {
    shot = Shot { bottom: -25.0, height: 56.0, width: 56.0 }
    pen = Camera(shot, 56.0, 56.0).pen_for(canvas) else return
    face.draw(pen, friend, mood, 0.0)
  }

  <canvas key={mood} aria-hidden="true" on.mount={paint(element)}></canvas>
}

view Force(label: Str, demand: Int, limit: Int) {
  <span class="force {wording.worry(demand, limit).name}">"{label} {demand}/{limit}"</span>
}

view Meter(label: Str, amount: Int, full: Int, is_grease: Bool = false) {
  live percent = amount * 100 / full

  <span
    class="meter"
    class.grease={is_grease}
    role="meter"
    aria-label={label}
    aria-valuenow={@percent}
  >
    {label}
    <i><i style.width="{@percent}%"></i></i>
  </span>
}

view OrderButton(friend: Friend, command: Command) {
  live call = call_for(game.round, friend, command)
  live is_current = @call == (friend, game.round.team.climber(friend).order)
  live is_reckless =
    @call is some((who, order)) and not @is_current and game.round.is_reckless(who, order)

  <button
    aria-label="{command.title}, {friend.title}"
    aria-pressed={@is_current}
    disabled={@call is none}
    class.advised={@call is not none and game.advice?.call == @call}
    class.reckless={@is_reckless}
    data-tip={
      if @is_reckless { "Someone is likely to slip if you do this now." } else { command.about }
    }
    data-tip-keys={keys.key_of(command).upper_ascii()}
    on.click={game.command(friend, command)}
  >
    {command.title}
  </button>
}
