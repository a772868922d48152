// The buttons on each friend's card, and the order that each one gives.
import ./after_swap
import ./climber { Order }
import ./friends { Friend }
import ./round { Round }
import ./team { Team }
import ./way_up

pub table Command | title: Str | about: Str {
  climb           | "Climb"    | "Go up to the top of the tower. From the top, shin on up the pole alone."
  brace           | "Brace"    | "Lock the knees and hug the pole, so that it takes some weight. This tires the arms."
  wipe            | "Wipe"     | "Rub the pole's grease onto a shirt. On the ground, rub the shirt and hands clean."
  rest            | "Rest"     | "Recover, with a looser grip. In the stack, wipe the hands on the shirt. Someone who's hanging slides back to the shoulders."
  grab            | "Grab"     | "Untie the best prize that's in reach."
  swap            | "Swap"     | "Change a tired friend in the tower for a fresh one from the ground."
  down            | "Down"     | "Slide to the ground. Anyone above has to hang on alone."
  anchor          | "Anchor"   | "From the ground, shore up the base and take a share of the load. Two can do this at once."
}

// Who has to do what, or none if the command can't be given now. A swap can be asked of either of
// the two friends, and the other is chosen to suit, unless a helper has already set off.
pub fn call_for(round: Round, friend: Friend, command: Command) -> (Friend, Order)? {
  claim never panics
  claim terminates
  claim if result is some((who, order)) { round.can_order(who, order) }

  // A card's swap always involves that friend, and its other buttons command nobody else.
  claim if result is some((who, order)) {
    (order is :swap(_)) == (command is :swap) and (who == friend or order == :swap(friend))
  }

  is_on_the_ground = round.team.footing(friend) is :ground | :anchor
  call: (Friend, Order) = match command {
    :climb => (friend, :climb)
    :brace => (friend, :brace)
    :wipe => (friend, :wipe)
    :rest => (friend, :rest)
    :grab => (friend, :grab)
    :down => (friend, :down)
    :anchor => (friend, :anchor)
    :swap if round.team.climber(friend).order is :swap(tired) and is_on_the_ground =>
      (friend, :swap(tired))
    :swap if is_on_the_ground => (friend, :swap(try next_to_relieve(round.team)))
    :swap => (try substitute_for(round.team, friend), :swap(friend))
  }

  if round.can_order(call.0, call.1) { call } else { none }
}

// A second press of a button gives the same order, which is ignored, or none at all.
pub proof fn pressing_twice_is_pressing_once(round: Round, friend: Friend, command: Command) {
  claim if call_for(round, friend, command) is some(first) {
    call_for(after_order(round, first.0, first.1), friend, command) is none
      or call_for(after_order(round, first.0, first.1), friend, command) == first
  }

  // Once a helper has set off, no second one is looked for.
  if call_for(round, friend, command) is some((helper, order)) and helper != friend {
    prove is_being_relieved(after_order(round, helper, order).team, friend)
  }
}

spec fn after_order(round: Round, friend: Friend, order: Order) -> Round {
  var after = copy round
  after.give(friend, order)
  after
}

// A helper who has slipped or turned back keeps the order until they reach the ground.
fn is_being_relieved(team: Team, tired: Friend) -> Bool {
  Friend.all.any(
    friend => team.climber(friend).order == :swap(tired) and team.footing(friend) is not :off
  )
}

// Whoever in the stack is nearest to slipping, and has nobody on the way to help.
pub fn next_to_relieve(team: Team) -> Friend? {
  waiting = team.tower.stack.filter(friend => not is_being_relieved(team, friend))
  waiting.max_by(friend => team.strain(friend))
}

// Which of the free friends to send. Each preference only decides among those whom the ones before
// it can't tell apart:
// 1. One who's safe: not too heavy on the way up, and with no legs giving way afterward.
// 2. One who'd leave neither the base nor an anchor with too great a share. Any safe helper does,
//    so this only matters when none is safe.
// 3. One who'd have strength to spare.
// 4. The nearest in weight.
pub fn substitute_for(team: Team, tired: Friend) -> Friend? {
  // Nobody is refused help while a friend is free, unless someone can still get to them.
  claim if result is none {
    Friend.all.all(friend => not is_free(team, friend)) or any friend: Friend {
      team.climber(friend).order == :swap(tired)
        and team.tower.place(friend) is :ground | :stacked(_) | :clinging(_)
    }
  }

  // No anchor is taken from their post, or from the way to it.
  claim if result is some(helper) { team.climber(helper).order is not :anchor }

  // Nobody who's too heavy, or whose swap would be striped, is sent while a safe helper is free.
  claim if result is some(helper) {
    is_safe_helper(team, helper, tired) or every friend: Friend {
      not (is_free(team, friend) and is_safe_helper(team, friend, tired))
    }
  }

  if is_being_relieved(team, tired) { return none }

  free = Friend.all.filter(friend => is_free(team, friend))
  free.min_by(
    friend => (
      not is_safe_helper(team, friend, tired),
      after_swap.would_a_share_be_too_much(team, friend, tired),
      not after_swap.would_have_strength_to_spare(team, friend, tired),
      (friend.weight - tired.weight).abs(),
    )
  )
}

fn is_safe_helper(team: Team, friend: Friend, tired: Friend) -> Bool {
  not way_up.is_too_heavy_to_relieve(team, friend, tired)
    and not after_swap.would_legs_give_way(team, friend, tired)
}

pub fn is_free(team: Team, friend: Friend) -> Bool {
  team.footing(friend) is :ground and team.climber(friend).order is :rest | :wipe
}
