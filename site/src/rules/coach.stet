// What a sensible onlooker would suggest next. The page shows it, and tests follow it to check that
// the game can be won.
import ./after_swap
import ./climber { Order, fresh, ticks_a_second }
import ./commands
import ./friends { Friend }
import ./grease { full_coat, shirt_capacity }
import ./motion
import ./poles { Pole }
import ./round { Round }
import ./team { Team }
import ./way_up

// The strain at which someone needs help.
const close_to_slipping = 80

// The legs and arms that it takes to be sent to climb, swap or anchor.
const fit_stamina = fresh * 9 / 10

// Someone who's hanging is barely holding on with fewer kilograms of grip than this to spare.
const least_spare_grip = 3

// In percent of a full coat. A wipe is called for above the first and goes on down to the second,
// so that it isn't called for again as soon as it has stopped.
const slick_coat = 30
const clean_coat = 18

// With this much on it, a shirt isn't worth wiping the pole with.
const nearly_soaked = shirt_capacity - 5000

// With less than this on their shirt, someone is only said to be greasy.
const covered_in_grease = shirt_capacity / 100

// Behind the menu, a tip is followed once in this many ticks.
const menu_pace = 10
const warm_up_ticks = 24 * ticks_a_second

// The tips send the heaviest who will do, so that the heavy end up underneath.
const heaviest_first = Friend.all.sorted_by(friend => -friend.weight)

// If there's nothing to do but watch, there's no `call`.
pub data Advice { words: Text, call: (Friend, Order)? = none }

// The first tip that applies is given. Someone who's hanging comes up twice: `save_hanger` can't
// wait, while `end_hang` lets a grab or a climb go first. That one always has a tip while someone's
// hanging, so those after it can take it that nobody is.
pub fn advise(round: Round) -> Advice {
  // No tip sends up a friend who's too heavy. One who climbs from the stack weighs on nobody.
  claim if result.call is some((friend, :climb)) {
    round.team.footing(friend) is :stack or not way_up.is_too_heavy_to_stack(round.team, friend)
  }

  claim if result.call is some((helper, :swap(tired))) {
    not way_up.is_too_heavy_to_relieve(round.team, helper, tired)
  }

  call_anchor(round)
    else save_hanger(round)
    else call_swap(round)
    else grab_prize(round)
    else watch(round)
    else end_hang(round)
    else release_anchor(round)
    else recover(round)
    else clean_pole(round)
    else build_tower(round)
    else go_on_alone(round)
    else Advice { words: "Keep an eye on the bars." }
}

pub fn follow(edit round: Round) {
  if advise(round).call is some((friend, order)) { round.give(friend, order) }
}

// The coach's turn in the round behind the menu, which comes before each tick.
pub fn follow_at_menu_pace(edit round: Round) {
  if round.ticks % menu_pace == 0 { follow(edit round) }
}

// A round that the coach has been playing for long enough to have a tower up.
pub fn warmed_up(pole: Pole) -> Round {
  var round = Round(pole)
  for _ in 0..warm_up_ticks {
    follow_at_menu_pace(edit round)
    round.tick()
  }

  round
}

// ## Keeping the tower up

fn call_anchor(round: Round) -> Advice? {
  team = round.team
  base = try team.tower.base()
  if team.strain(base) < close_to_slipping { return none }
  helper = try heaviest_first.first_where(
    friend => commands.is_free(team, friend)
      and is_fit(team, friend)
      and not fits_on_tower(round, friend)
  )
  suggest(round, helper, :anchor, "{base.title}'s legs need help. Tell {helper.title} to anchor!")
}

// An anchor who's tiring, or who's next to join the tower, may go if the others can easily manage.
fn release_anchor(round: Round) -> Advice? {
  team = round.team
  next_up = heaviest_first.first_where(
    friend => team.footing(friend) is :ground | :anchor
      and not way_up.is_too_heavy_to_stack(team, friend)
  )
  for friend in Friend.all {
    if team.footing(friend) is not :anchor { continue }
    is_next = friend == next_up and fits_on_tower(round, friend)
    if team.strain(friend) < close_to_slipping and not is_next { continue }
    var without = copy team
    without.climber(friend).begin(:rest)
    if team.sharers().all(other => without.strain(other) < close_to_slipping) {
      return suggest(round, friend, :rest, "The base can do without {friend.title} now. Rest.")
    }
  }

  none
}

fn call_swap(round: Round) -> Advice? {
  team = round.team
  tired = try commands.next_to_relieve(team)
  if team.strain(tired) < close_to_slipping { return none }
  helper = try commands.substitute_for(team, tired)
  if not is_fit(team, helper) { return none }
  if not after_swap.would_have_strength_to_spare(team, helper, tired) { return none }
  if way_up.is_too_heavy_to_relieve(team, helper, tired) { return none }
  words = "{tired.title} is close to slipping. Swap {helper.title} in!"
  suggest(round, helper, :swap(tired), words)
}

// ## Someone who's hanging

// Calls back someone who's about to lose their hold.
fn save_hanger(round: Round) -> Advice? {
  for friend in Friend.all {
    why = reason_to_stop_hanging(round, friend) else continue
    if call_back(round, friend, why) is some(advice) { return advice }
  }

  none
}

// Hanging tires the arms, so nobody is left there who isn't climbing or grabbing.
fn end_hang(round: Round) -> Advice? {
  friend = try Friend.all.first_where(friend => round.team.footing(friend) is :hanging)
  call_back(round, friend, "{friend.title} is hanging, and tiring.")
    else Advice { words: "{friend.title} is still hanging. Watch the bars." }
}

fn reason_to_stop_hanging(round: Round, friend: Friend) -> Text? {
  team = round.team
  if team.footing(friend) is not :hanging { return none }

  // Someone who's untying a prize only has to outlast the knot.
  if team.climber(friend).order is :grab {
    if foresee_grab(round, friend) is :slips | :cannot_start {
      return "{friend.title} can't hang on much longer."
    }
  } else if team.grip(friend) < friend.weight + least_spare_grip {
    return "{friend.title} is barely holding on."
  }

  none
}

// Brings down someone who's hanging, onto the shoulders if there are any that can bear them.
fn call_back(round: Round, friend: Friend, why: Str) -> Advice? {
  if round.team.tower.stack.is_empty() or way_up.is_too_heavy_to_stack(round.team, friend) {
    return suggest(round, friend, :down, "{why} Slide down to the ground.")
  }

  suggest(round, friend, :rest, "{why} Rest, to come back down to the shoulders.")
}

// ## Prizes

fn grab_prize(round: Round) -> Advice? {
  for friend in Friend.all {
    footing = round.team.footing(friend)
    prize = round.prizes.all[round.prize_for(friend) else continue].prize
    if footing is :back or (footing is :hanging and foresee_grab(round, friend) is not :wins) {
      continue
    }

    words = "{friend.title} can reach the {prize.title.lower_ascii()}. Grab it!"
    if suggest(round, friend, :grab, words) is some(advice) { return advice }
  }

  none
}

// A Grab `cannot_start` with no prize in reach, or for someone who's slipping already. It's
// `too_late` if another friend gets the prize first, or the clock runs out.
type Grab = wins | slips | too_late | cannot_start

// How a Grab would end, if nobody got another order.
fn foresee_grab(round: Round, friend: Friend) -> Grab {
  at = round.prize_for(friend) else return :cannot_start
  var after = copy round
  after.give(friend, :grab)
  loop {
    if after.prizes.all[at].taker is some(taker) {
      return if taker == friend { :wins } else { :too_late }
    }

    if after.is_over() { return :too_late }
    if after.team.slip(friend) is not none { return :slips }
    after.tick()
  }
}

// ## Building the tower

fn watch(round: Round) -> Advice? {
  team = round.team
  for friend in Friend.all {
    if team.footing(friend) is :off {
      return Advice { words: "Wait for {friend.title} to get clear." }
    }

    match team.climber(friend).order {
      :climb | :swap(_) => return Advice { words: "Up you go, {friend.title}! Watch the bars." }
      :anchor if team.footing(friend) is :ground => return Advice {
        words: "Get stuck in, {friend.title}!",
      }
      :grab if round.prize_for(friend) is not none => return Advice {
        words: "Hold still while {friend.title} undoes the knot.",
      }
      else => {}
    }
  }

  none
}

// Whoever comes down gets clean, and then gets their breath back.
fn recover(round: Round) -> Advice? {
  team = round.team
  for friend in on_the_ground(team) {
    shirt = team.grease.on_shirt(friend)
    advice = if shirt + team.grease.on_hands(friend) > 0 {
      state = if shirt >= covered_in_grease { "is covered in grease" } else { "is still greasy" }
      suggest(round, friend, :wipe, "{friend.title} {state}. Wipe it off in the dust.")
    } else {
      suggest(round, friend, :rest, "{friend.title} is clean. Now rest.")
    }

    if advice is not none { return advice }
  }

  none
}

// The base has the ground to stand on, so it's those above who need a clean pole.
fn clean_pole(round: Round) -> Advice? {
  team = round.team
  top = try team.tower.stack.last()
  if team.tower.stack.size == 1 { return none }

  coat = team.grease.just_above(team.tower.shoulders(top)) * 100 / full_coat
  shirt_has_room = team.grease.on_shirt(top) < nearly_soaked
  if team.climber(top).order is :wipe {
    if coat > clean_coat and shirt_has_room {
      return Advice { words: "That's it, {top.title}. Keep wiping." }
    }

    return suggest(round, top, :brace, "That will do. Brace, {top.title}, and let the pole help.")
  }

  if coat <= slick_coat or not shirt_has_room { return none }
  suggest(round, top, :wipe, "The pole is slick where {top.title} is holding it. Wipe it!")
}

fn build_tower(round: Round) -> Advice? {
  team = round.team
  waiting = on_the_ground(team).filter(friend => fits_on_tower(round, friend))
  heaviest = waiting.first_where(friend => not way_up.is_too_heavy_to_stack(team, friend)) else {
    lightest = try waiting.min_by(friend => friend.weight)
    weak = try way_up.overloaded_by(team, lightest, team.tower.top())
    words = "Those who are waiting are too heavy for {weak.title}. The tower needs shoring up."
    return Advice { words }
  }

  if not is_fit(team, heaviest) { return Advice { words: "Give {heaviest.title} a moment." } }
  words = if team.tower.stack.is_empty() {
    "The heaviest go at the bottom. Tell {heaviest.title} to climb."
  } else {
    "Add another pair of shoulders. Tell {heaviest.title} to climb."
  }

  suggest(round, heaviest, :climb, words)
}

fn go_on_alone(round: Round) -> Advice? {
  team = round.team
  top = try team.tower.stack.last()
  if on_the_ground(team).any(friend => fits_on_tower(round, friend)) { return none }
  if round.prizes.all.all(hung => hung.taker is not none or hung.height <= team.tower.top()) {
    return Advice { words: "Every prize that's left is below {top.title}'s shoulders." }
  }

  // It can take all the grip that they have to hang through a knot.
  if team.climber(top).arms < fresh {
    if team.climber(top).order is :rest {
      return Advice { words: "Let {top.title}'s arms recover." }
    }

    plea = "{top.title} needs fresh arms for the last stretch. Rest."
    if suggest(round, top, :rest, plea) is some(advice) { return advice }
  }

  words = if Friend.all.all(friend => not fits_on_tower(round, friend)) {
    "There's no room for another. {top.title} has to climb on alone!"
  } else {
    "Nobody is free to go up. {top.title} can climb on alone!"
  }

  suggest(round, top, :climb, words)
}

// ## What the tips share

// A tip to give an order, unless it's being followed already, can't be given or is striped.
fn suggest(round: Round, friend: Friend, order: Order, take words: Text) -> Advice? {
  claim if result is some(advice) { advice.call == (friend, order) }

  is_new = round.team.climber(friend).order != order
  if not is_new or not round.can_order(friend, order) or round.is_reckless(friend, order) {
    return none
  }

  Advice { words, call: (friend, order) }
}

// Whatever they're doing there, except anchoring. The heaviest comes first.
fn on_the_ground(team: Team) -> List<Friend> {
  heaviest_first.filter(friend => team.footing(friend) is :ground)
}

fn is_fit(team: Team, friend: Friend) -> Bool {
  climber = team.climber(friend)
  team.grease.on_hands(friend) == 0 and min(climber.legs, climber.arms) >= fit_stamina
}

// Whether the pole is tall enough for them to stand on top of the tower.
fn fits_on_tower(round: Round, friend: Friend) -> Bool {
  round.team.tower.top() <= motion.ceiling(friend, round.pole.height)
}
