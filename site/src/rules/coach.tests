import random
import ./helpers {
  anchored_by, build, finish_by_tips, loaded_base, press_at_random, run, stack_and_wipe, stacked,
  tick_by_tips, wait_ticks, wander,
}
import ./commands { Command, call_for }
import ./round { leave_only, set_legs }
import ./way_up { below, overloaded, would_overload }

// ## Whole rounds

test "following the advice clears the first pole without a fall, however quickly it's followed" {
  var round = Round(:lane)
  finish_by_tips(edit round, each(5, 20, 40, 60))
  expect round.prizes.stars() == 3 and round.falls == 0
}

test "the taller poles can be cleared too, after a collapse or two" {
  var round = Round(each(Pole.square, Pole.final))
  finish_by_tips(edit round, 5)
  expect round.prizes.stars() == 3 and round.falls > 0
}

test "a tower that's rushed up a pole that nobody has wiped comes down before it gets the flag" {
  var round = Round(:lane)
  for friend in [Friend.bambang, Friend.butet, Friend.agus, Friend.wayan] {
    round.give(friend, :climb)
  }

  while round.falls == 0 and not round.is_over() {
    round.give(:wayan, if round.team.footing(:wayan) is :stack { :grab } else { :climb })
    round.tick()
  }

  expect round.falls > 0 and round.prizes.won().is_empty()
}

fn has_button(round: Round, call: (Friend, Order)) -> Bool {
  Friend.all.any(friend => Command.all.any(command => call_for(round, friend, command) == call))
}

// The tips get the team up among the prizes, where random presses alone would seldom be.
test "however a player strays from the tips, each one lights a button that can be pressed" (
  pole: Pole,
  seed: u64,
) {
  set_time_limit(2m)
  var round = Round(pole), dice = random.new(seed)
  while round.ticks < 90 * ticks_a_second and not round.is_over() {
    if dice.below(8) == 0 {
      press_at_random(edit round, edit dice)
    } else if advise(round).call is some(call) {
      expect has_button(round, call)
      if round.team.footing(call.0) is :anchor {
        var without = copy round
        without.give(call.0, call.1)
        expect not without.team.is_anyone_slipping()
      }

      round.give(call.0, call.1)
    }

    wait_ticks(edit round, 10)
  }
}

// ## Anchors

// The first pole has no room for Dewi or Ujang above these four. Bambang bears 204 kg.
fn full_tower() -> Round {
  var round = loaded_base()
  build(edit round, [:wayan])
  round.give(:wayan, :rest)
  round
}

test "the tips suggest Anchor from 80% of the base's strength, for a fit friend with no room" {
  var round = full_tower()
  set_legs(edit round, :bambang, fresh)
  expect (round.team.load(:bambang), round.team.strength(:bambang)) == (204, 260)
  expect advise(round).call is not some((_, :anchor))
  set_legs(edit round, :bambang, 99_000)
  expect round.team.strength(:bambang) == 257 and advise(round).call is not some((_, :anchor))
  set_legs(edit round, :bambang, 97_000)
  expect round.team.strength(:bambang) == 254 and advise(round).call == (Friend.dewi, Order.anchor)
  set_legs(edit round, :dewi, 50_000)
  expect advise(round).call == (Friend.ujang, Order.anchor)
  set_legs(edit round, :ujang, 50_000)
  expect advise(round).call is not some((_, :anchor))
}

test "the tips don't suggest Anchor to friends for whom the tower has room" {
  var round = loaded_base()
  set_legs(edit round, :bambang, 40_000)
  expect round.team.strain(:bambang) >= 80 and advise(round).call is not some((_, :anchor))
}

test "the tips leave an anchor alone on the way, and while the tower is full" {
  var round = full_tower()
  round.give(:dewi, :anchor)
  for _ in 0..10 * ticks_a_second {
    tick_by_tips(edit round, 1)
    expect round.team.climber(:dewi).order == :anchor
  }
}

test "the tips call an anchor away to build or to recover, but only if the base can manage" {
  (anchor, legs) = each((Friend.wayan, fresh), (Friend.dewi, 10_000))
  var round = anchored_by([anchor])
  set_legs(edit round, anchor, legs)
  expect release_anchor(round)?.call == (anchor, Order.rest)

  // Alone, Bambang would first be close to slipping, and then past it.
  set_legs(edit round, :bambang, each(40_000, 20_000))
  expect release_anchor(round) is none and advise(round).call?.0 != anchor
}

test "the tips still clear the first pole for a player who began with two anchors" {
  var round = stacked([:bambang])
  round.give(:butet, :anchor)
  round.give(:agus, :anchor)
  finish_by_tips(edit round, 10)
  expect round.prizes.stars() == 3 and round.falls == 0
}

test "an anchor stays if they're too heavy to join the tower without their own help" {
  var round = stacked([:ujang])
  round.give(:bambang, :anchor)
  run(edit round, 1)
  expect advise(round).call == (Friend.butet, Order.climb)
}

// ## Wiping and recovering

fn butet_wiping_for(ticks: Int) -> Round {
  var round = stacked([:bambang, :butet])
  round.give(:butet, :wipe)
  wait_ticks(edit round, ticks)
  round
}

test "a wiper is kept at it until the tick at which the pole is clean enough" {
  expect advise(butet_wiping_for(157)).words == "That's it, Butet. Keep wiping."
  expect advise(butet_wiping_for(158)).words == "That will do. Brace, Butet, and let the pole help."
}

test "someone who stops wiping early is only sent back to it if the pole is still slick" {
  (ticks, words) = each(
    (103, "The pole is slick where Butet is holding it. Wipe it!"),
    (104, "Add another pair of shoulders. Tell Agus to climb."),
  )
  var round = butet_wiping_for(ticks)
  round.give(:butet, :brace)
  expect advise(round).words == words
}

test "the next to climb is given a moment until their arms are back at 90%" {
  var round = stacked([:bambang])
  run(edit round, 60)
  round.give(:bambang, :down)
  run(edit round, 1)
  round.give(:bambang, :wipe)
  run(edit round, 1)
  round.give(:bambang, :rest)
  wait_ticks(edit round, 120)
  expect round.team.climber(:bambang).arms * 100 / fresh == 89
  expect advise(round).words == "Give Bambang a moment."
  round.tick()
  expect advise(round).words == "The heaviest go at the bottom. Tell Bambang to climb."
}

// ## Who is sent up

test "the tips suggest a swap from 80% of someone's strength" {
  var round = stacked([:dewi])
  stack_and_wipe(edit round, :agus, 8)
  round.give(:agus, :rest)
  wait_ticks(edit round, 704)
  expect (round.team.load(:dewi), round.team.strength(:dewi)) == (68, 86)
  expect advise(round)
    == Advice { words: "Those who are waiting are too heavy for Dewi. The tower needs shoring up." }

  round.tick()
  expect (round.team.load(:dewi), round.team.strength(:dewi)) == (68, 85)
  expect advise(round)
    == Advice { words: "Dewi is close to slipping. Swap Wayan in!", call: (:wayan, :swap(:dewi)) }
}

test "no tip swaps in a helper whose climb would bring the tower down" {
  var round = stacked([:butet, :agus, :wayan, :dewi])
  run(edit round, 1)
  expect round.team.strain(:agus) >= 80 and advise(round).call is not some((:bambang, :swap(_)))
  follow(edit round)
  run(edit round, 3)
  expect round.falls == 0
}

test "the tips send up the heaviest friend whom the tower can bear" {
  var round = stacked([:ujang])
  expect advise(round).call == (Friend.wayan, Order.climb)
  follow(edit round)
  run(edit round, 5)
  expect round.team.tower.stack == [:ujang, :wayan] and round.falls == 0
}

test "with an anchor to share him, Bambang isn't too heavy for Ujang" {
  var round = stacked([:ujang])
  round.give(:butet, :anchor)
  run(edit round, 1)
  expect advise(round).call == (Friend.bambang, Order.climb)
  build(edit round, [:bambang])
  expect round.team.tower.stack == [:ujang, :bambang] and round.falls == 0
}

test "when everyone is too heavy, the tips say so and send nobody" {
  var round = stacked([:ujang, :dewi])
  run(edit round, 1)
  phase = round.ticks % 10
  for _ in 0..110 {
    expect advise(round).call is not some((_, :climb | :swap(_)))
    tick_by_tips(edit round, 10, phase: phase)
  }

  // Dewi has wiped enough.
  round.give(:dewi, :brace)
  expect advise(round) == Advice {
    words: "Those who are waiting are too heavy for Ujang. The tower needs shoring up.",
  }
}

test "whatever the player has done, no tip sends up a friend who's too heavy" (
  pole: Pole,
  seed: u64,
) {
  set_time_limit(2m)
  wander(pole, seed, round => {
    team = round.team
    match advise(round).call {
      some((friend, :climb)) if team.footing(friend) is not :stack =>
        expect not would_overload(team, friend, team.tower.stack)
      some((helper, :swap(tired))) => expect not would_overload(team, helper, below(team, tired))
      else => {}
    }

    // Nor is anyone held back who isn't.
    for friend in Friend.all.filter(
      friend => team.footing(friend) is :ground | :anchor | :hanging
    ) {
      expect way_up.is_too_heavy_to_stack(team, friend)
        == would_overload(team, friend, team.tower.stack)
    }
  })
}

// ## Someone who's hanging

// Whether the prize that they'd grab comes down before they do, if nobody gets another order.
fn outlasts_knot(round: Round, friend: Friend) -> Bool {
  at = round.prize_for(friend) else return false
  var after = copy round
  after.give(friend, :grab)
  for _ in 0..=round.prizes.all[at].prize.seconds * ticks_a_second {
    if not after.team.is_falling(friend) { after.tick() }
  }

  after.prizes.all[at].taker is not none
}

// Wayan has wiped for a while, and hangs just above three friends with the flag in reach.
fn hanging_by_flag() -> Round {
  var round = Round(:lane)
  leave_only(edit round, :flag)
  build(edit round, [:bambang])
  for friend in [Friend.butet, :agus] {
    stack_and_wipe(edit round, friend, 6)
    round.give(friend, :brace)
  }

  stack_and_wipe(edit round, :wayan, 16)
  round.give(:wayan, :rest)
  run(edit round, 5)
  round.give(:wayan, :climb)
  round.tick()
  round.give(:wayan, :brace)
  round
}

test "the tips see a hanging friend's Grab through, and get the flag before anyone falls" {
  var round = stacked([:butet])
  for friend in [Friend.bambang, :ujang, :wayan] {
    stack_and_wipe(edit round, friend, 3)
    round.give(friend, :brace)
  }

  phase = each(0..10)
  while not round.prizes.won().any(hung => hung.prize is :flag) {
    if advise(round).call is some((friend, _)) { expect round.team.climber(friend).order != :grab }
    tick_by_tips(edit round, 10, phase: phase)
    expect round.falls == 0 and not round.is_over()
  }
}

test "a hanging friend's Grab is only lit if it would work, and then isn't called off" (
  pole: Pole,
  seed: u64,
) {
  set_time_limit(2m)
  wander(pole, seed, round => {
    call = advise(round).call
    for friend in Friend.all {
      if round.team.footing(friend) is not :hanging { continue }
      if call == (friend, Order.grab) { expect outlasts_knot(round, friend) }
      if round.team.climber(friend).order is :grab and outlasts_knot(round, friend) {
        expect call?.0 != friend
      }
    }
  })
}

test "Grab is lit for a hanging friend up to the last tick at which it would work" {
  var round = hanging_by_flag()
  expect round.team.footing(:wayan) == :hanging and outlasts_knot(round, :wayan)
  var last_chance = copy round
  while outlasts_knot(round, :wayan) {
    expect advise(round).call == (Friend.wayan, Order.grab)
    last_chance = copy round
    round.tick()
  }

  follow(edit last_chance)
  while last_chance.prizes.won().is_empty() {
    expect advise(last_chance).words == "Hold still while Wayan undoes the knot."
    last_chance.tick()
  }

  expect not round.is_reckless(:wayan, :grab) and advise(round).call == (Friend.wayan, Order.rest)

  // A player who grabs anyway is told at once that it won't work.
  round.give(:wayan, :grab)
  expect advise(round).words.starts_with("Wayan can't hang on much longer.")
}

test "someone who hangs above legs that can't bear them is called down to the ground" {
  var round = hanging_by_flag()
  while outlasts_knot(round, :wayan) { round.tick() }
  set_legs(edit round, :agus, 0)
  expect round.team.strength(:agus) == 63 and advise(round).call == (Friend.wayan, Order.down)
}

test "someone who's hanging is barely holding on once they have under 3 kg of grip to spare" {
  var round = Round(:lane)
  stack_and_wipe(edit round, :ujang, 8)
  round.give(:ujang, :climb)
  wait_ticks(edit round, 8)
  round.give(:ujang, :brace)
  tiring = Advice {
    words: "Ujang is hanging, and tiring. Slide down to the ground.",
    call: (:ujang, :down),
  }

  expect advise(round) == tiring
  wait_ticks(edit round, 443)
  expect round.team.grip(:ujang) == 47 and advise(round) == tiring
  round.tick()
  expect round.team.grip(:ujang) == 46
    and advise(round) == Advice {
      words: "Ujang is barely holding on. Slide down to the ground.",
      call: (:ujang, :down),
    }
}

test "a grabber who's left hanging with no prize in reach is called back at once" {
  var round = stacked([:agus])
  leave_only(edit round, :kettle)
  for friend in [Friend.wayan, :dewi] { stack_and_wipe(edit round, friend, 10) }
  round.give(:dewi, :grab)

  // The swap lowers Dewi away from the kettle, in the tick in which Wayan leaves her.
  round.give(:butet, :swap(:agus))
  while round.team.footing(:butet) is :ground { round.tick() }
  round.give(:wayan, :down)
  round.tick()
  expect round.team.climber(:dewi).order == :grab and foresee_grab(round, :dewi) == :cannot_start
  expect advise(round) == Advice {
    words: "Dewi can't hang on much longer. Rest, to come back down to the shoulders.",
    call: (:dewi, :rest),
  }
}

// ## That each tip is true

fn would_anyone_fit(round: Round) -> Bool {
  tower = round.team.tower
  Friend.all.any(
    friend => tower.place(friend) is :ground
      and tower.top() + friend.shoulders + 15 <= round.pole.height
  )
}

test "a tower of one isn't called full, and whoever hangs above it keeps those shoulders" {
  var round = Round(:lane)
  stack_and_wipe(edit round, :wayan, 8)
  round.give(:wayan, :rest)
  stack_and_wipe(edit round, :ujang, 6)
  round.give(:ujang, :climb)
  wait_ticks(edit round, 8)
  round.give(:ujang, :brace)
  run(edit round, 2)
  expect round.team.tower.stack == [:wayan] and round.team.footing(:ujang) == :hanging
  expect not advise(round).words.contains("no room")
  expect advise(round).call == (Friend.ujang, Order.rest)
  follow(edit round)
  run(edit round, 1)
  expect round.team.tower.stack == [:wayan, :ujang] and round.falls == 0
}

test "the Village Square's tower is only called full when it is" {
  var round = Round(:square)
  while not round.is_over() {
    expect not (advise(round).words.contains("no room") and would_anyone_fit(round))
    tick_by_tips(edit round, 14)
  }
}

test "the tips don't wait for arms to recover while they're tiring" {
  var round = stacked([:wayan])
  round.give(:bambang, :anchor)
  round.give(:butet, :anchor)
  build(edit round, [:dewi, :ujang, :agus])
  while round.falls == 0 {
    expect round.team.climber(:agus).order == :brace
    expect advise(round).words != "Let Agus's arms recover."
    round.tick()
  }
}

test "nobody is told to climb on alone when the last prize is below them" {
  var round = Round(:lane)
  leave_only(edit round, :kettle)
  build(edit round, [:bambang])
  for friend in [Friend.butet, :wayan, :agus] {
    stack_and_wipe(edit round, friend, 6)
    round.give(friend, :brace)
  }

  // The kettle is at 475 cm, too high for Wayan's arm and too low for Agus's.
  expect round.team.tower.top() == 558 and Friend.all.all(friend => round.prize_for(friend) is none)
  phase = each(0..10)
  for _ in 0..200 {
    expect advise(round).call is not some((:agus, :climb | :rest))
    tick_by_tips(edit round, 10, phase: phase)
  }
}

// What a tip can say of the whole team, and whether that's so.
fn facts_of_team(round: Round) -> List<(Text, Bool)> {
  team = round.team
  [
    ("no room for another", not would_anyone_fit(round)),
    ("down to the shoulders", not team.tower.stack.is_empty()),
    ("go at the bottom", team.tower.stack.is_empty()),
    ("another pair of shoulders", not team.tower.stack.is_empty() and would_anyone_fit(round)),
    ("Nobody is free", Friend.all.all(friend => not commands.is_free(team, friend))),
    ("Keep an eye on the bars", true),
  ]
}

// The same of one friend. `next` is the team a tick later.
fn facts_of_friend(round: Round, next: Team, friend: Friend) -> List<(Text, Bool)> {
  (team, name) = (round.team, friend.title)
  (footing, order, now) = (team.footing(friend), team.climber(friend).order, team.climber(friend))
  (shirt, hands) = (team.grease.on_shirt(friend), team.grease.on_hands(friend))
  shoulders = team.tower.shoulders(friend)
  is_on_top = team.tower.stack.last() == friend
  is_hanging = footing is :hanging
  left = round.prizes.all.filter(hung => hung.taker is none)
  is_prize_above = left.any(hung => hung.height > shoulders)
  may_leave =
    is_on_top and is_prize_above and Friend.all.all(it => team.footing(it) is not :hanging)
  var without = copy team
  without.climber(friend).begin(:rest)

  var facts: List<(Text, Bool)> = [
    ("{name}'s legs need help", team.load(friend) * 100 >= team.strength(friend) * 80),
    (
      "do without {name}",
      footing is :anchor and without.sharers().all(it => without.slip(it) is none),
    ),
    ("{name} can't hang on much longer", is_hanging and falls_within(round, friend, 5)),
    (
      "{name} is hanging, and tiring",
      is_hanging and next.climber(friend).arms <= max(now.arms - 1, 0),
    ),
    ("{name} is barely holding on", is_hanging and team.strain(friend) >= 90),
    ("{name} is still hanging", is_hanging),
    ("{name} is close to slipping", team.strain(friend) >= 80),
    ("Wait for {name} to get clear", footing is :off),
    ("Up you go, {name}", order is :climb | :swap(_) and footing is not :off),
    ("Get stuck in, {name}", order is :anchor and footing is :ground),
    ("{name} undoes the knot", order is :grab and round.prize_for(friend) is not none),
    ("{name} is covered in grease", shirt * 100 >= shirt_capacity),
    ("{name} is still greasy", shirt + hands > 0),
    ("{name} is clean", shirt + hands == 0),
    ("{name}. Keep wiping", order is :wipe and shirt < shirt_capacity),
    ("That will do. Brace, {name}", order is :wipe),
    ("slick where {name} is", team.grease.just_above(shoulders) > full_coat / 4),
    ("waiting are too heavy for {name}", is_everyone_too_heavy_for(team, friend)),
    ("Give {name} a moment", footing is :ground and (min(now.legs, now.arms) < fresh or hands > 0)),
    (
      "{name} needs fresh arms for the last stretch",
      is_on_top and is_prize_above and now.arms < fresh,
    ),
    ("Let {name}'s arms recover", next.climber(friend).arms > now.arms),
    ("{name} has to climb on alone", may_leave and not would_anyone_fit(round)),
    ("{name} can climb on alone", may_leave),
    ("left is below {name}'s shoulders", not is_prize_above),
  ]

  for hung in round.prizes.all {
    words = "{name} can reach the {hung.prize.title.lower_ascii()}"
    facts.push((words, hung.is_on_offer(friend, shoulders)))
  }

  facts
}

fn falls_within(round: Round, friend: Friend, seconds: Int) -> Bool {
  var after = copy round
  for _ in 0..seconds * ticks_a_second {
    if after.team.slip(friend) is not none { return true }
    after.tick()
  }

  false
}

fn is_everyone_too_heavy_for(team: Team, bearer: Friend) -> Bool {
  waiting = Friend.all.filter(friend => team.footing(friend) is :ground)
  not waiting.is_empty()
    and waiting.all(friend => overloaded(team, friend, team.tower.stack).has(bearer))
}

// A tip that has none of these phrases doesn't count as true, so a new one has to be added above.
fn is_true(round: Round, words: Str) -> Bool {
  var next = copy round
  next.tick()
  facts =
    facts_of_team(round) + Friend.all.flat_map(friend => facts_of_friend(round, next.team, friend))
  said = facts.filter(((phrase, _)) => words.contains(phrase))
  not said.is_empty() and said.all(((_, is_so)) => is_so)
}

test "whatever the player has done, what a tip says is true" (pole: Pole, seed: u64) {
  set_time_limit(2m)
  var untrue = Set<Text>()
  wander(pole, seed, round => {
    words = advise(round).words
    if not is_true(round, words) { untrue.add(words) }
  })

  expect untrue == Set<Text>()
}
