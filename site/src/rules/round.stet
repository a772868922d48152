// One round of the game. Only an order, a tick or calling it a day can change it.
import ./after_swap
import ./climber { Climber, Order, ticks_a_second }
import ./friends { Friend, team_size }
import ./grease { flows_on }
import ./headroom
import ./motion
import ./poles { Pole }
import ./prizes { Hung, Prizes }
import ./rubbing
import ./team { Team }
import ./work { most_grease }

// This counts any who are on their way.
const most_anchors = 2

pub type Round {
  pub readonly pole: Pole,
  pub readonly team: Team,
  pub readonly prizes: Prizes,
  pub readonly ticks: Int = 0,
  pub readonly falls: Int = 0,
  pub readonly is_called_off: Bool = false,
}
  claim headroom.fits(@team.tower, @pole.height)
  // The clock stops at zero, so nothing that it counts can overflow. Nor can the grease.
  claim 0 <= @ticks <= @pole.seconds * ticks_a_second and 0 <= @falls <= @ticks * team_size
  claim @team.has_worked_at_most(@ticks)
  claim @team.grease.total <= most_grease
  // There are never more than two anchors, and none without a base.
  claim @team.count_told_to_anchor() <= if @team.tower.stack.is_empty() { 0 } else { 2 }
  // These hold for whatever can be done to a round, including anything that's added later.
  claim every method {
    @pole == old @pole and flows_on(old @team.grease, @team.grease)
  }
  claim every method { is_fairly_taken(old @prizes, @prizes, old @team) }
  claim every method {
    every friend: Friend {
      if @team.is_falling(friend) {
        old (@team.is_falling(friend) or @team.slip(friend) is not none)
      }
    }
  }
  claim every pub method {
    if old @is_over() {
      @is_over() and self == Round { ..old self, is_called_off: @is_called_off }
    }
  }

pub fn Round.new(pole: Pole) -> Round {
  claim never panics
  claim result.pole == pole and result.ticks == 0 and not result.is_over()
  claim result.prizes.all.all(hung => hung.taker is none)
  claim result.team.grease.bands.sum() == result.team.grease.total
  claim every friend: Friend { result.team.tower.place(friend) is :ground }

  Round { pole, team: Team(pole.grease()), prizes: pole.prizes() }
}

pub fn Round.seconds_left(self) -> Int { @pole.seconds - @ticks / ticks_a_second }

pub fn Round.is_over(self) -> Bool {
  @is_called_off or @seconds_left() <= 0 or @prizes.are_all_won()
}

pub fn Round.call_it_a_day(edit self) {
  claim @is_over() and self == Round { ..old self, is_called_off: true }

  @is_called_off = true
}

// ## Orders

pub fn Round.can_order(self, friend: Friend, order: Order) -> Bool {
  claim never panics

  // Anyone on the ground can anchor for a base, unless two others are doing so or on their way.
  claim if order is :anchor {
    result
      == (not @is_over()
        and @team.tower.place(friend) is :ground
        and @team.tower.stack.size > 0
        and (@team.is_told_to_anchor(friend) or @team.count_told_to_anchor() < 2))
  }

  if @is_over() { return false }

  tower = @team.tower
  match @team.footing(friend) {
    :off => false
    :ground | :anchor => match order {
      :climb | :wipe | :rest => true
      :swap(tired) => tower.place(tired) is :stacked(_)
      :anchor => tower.base() is not none
        and (@team.is_told_to_anchor(friend) or @team.count_told_to_anchor() < most_anchors)
      :brace | :grab | :down => false
    }
    :stack | :back | :hanging => match order {
      :climb => @has_room_to_climb(friend)
      :brace | :wipe | :rest | :down => true
      :grab => @prize_for(friend) is not none
      :swap(_) | :anchor => false
    }
  }
}

fn Round.has_room_to_climb(self, friend: Friend) -> Bool {
  tower = @team.tower
  is_pinned = tower.place(friend) is :stacked(_) and tower.stack.last() != friend
  not is_pinned and tower.feet(friend) < motion.ceiling(friend, @pole.height)
}

// An order that can't be followed is ignored, and so is one that's being followed already.
pub fn Round.give(edit self, friend: Friend, order: Order) {
  claim never panics

  // An order moves nobody, no grease and no prize until time passes.
  claim @team.tower == old @team.tower and @team.grease == old @team.grease
  claim @prizes == old @prizes and @ticks == old @ticks and @falls == old @falls

  // It's followed if it can be, by that friend alone, and shouting restores nobody's stamina.
  spec was = old @team.climber(friend)
  spec is_followed = old @can_order(friend, order) and was.order != order
  claim @team.climber(friend)
    == if is_followed { Climber { ..was, order, ticks: 0, has_arrived: false } } else { was }
  claim every other: Friend {
    other == friend or @team.climber(other) == old @team.climber(other)
  }

  if @can_order(friend, order) and @team.climber(friend).order != order {
    @team.climber(friend).begin(order)
  }
}

// Whether an order would make someone slip as soon as it was followed.
pub fn Round.is_reckless(self, friend: Friend, order: Order) -> Bool {
  if order is :swap(tired) {
    if after_swap.would_legs_give_way(@team, friend, tired) { return true }

    // Only an anchor leaves anyone worse off by setting out.
    if @team.footing(friend) is not :anchor { return false }
  }

  var after = copy self
  after.give(friend, order)
  after.tick()
  after.falls > @falls or after.team.is_anyone_slipping()
}

// ## A tick

pub fn Round.tick(edit self) {
  claim never panics
  claim terminates
  claim if old @is_over() { self == old self } else { @ticks == old @ticks + 1 }

  // Falls and movement.
  spec was = old self
  claim was.is_over()
    or every friend: Friend { starts_to_fall_if_exceeded(was.team, @team, friend) }
  claim was.is_over() or every friend: Friend { motion.keeps_falling(was.team, @team, friend) }
  claim @falls == was.falls + count_new_falls(was.team, @team)
  claim every friend: Friend { keeps_post_if_anchoring(was.team, @team, friend) }
  claim if motion.is_nobody_swapping(was.team) {
    every friend: Friend { motion.is_no_leap(was.team, @team, friend) }
  }

  // Grease and stamina.
  claim was.is_over() or every friend: Friend {
    rubbing.has_wiped_if_sliding(was.team, @team, friend)
      and rubbing.has_wiped_if_able(was.team, @team, friend)
      and rubbing.has_wiped_hands_if_resting(was.team, @team, friend)
      and work.has_tired_if_hanging(was.team, @team, friend)
  }

  // Prizes.
  claim was.is_over() or every friend: Friend { is_rewarded(was, friend, @prizes) }
  claim is_own_work(was, @prizes)
  claim every friend: Friend { has_kept_to_one_knot(was, self, friend) }

  if @is_over() { return }

  spec before = @team
  slipping = Friend.all.filter(friend => @team.slip(friend) is not none)
  knots = Friend.all.map(friend => @knot_of(friend))
  @untie_prizes(knots)
  work.rub_and_tire(edit @team)
  motion.move_team(edit @team, slipping, @pole.height)
  @falls += slipping.size
  @ticks += 1
  @start_on_new_knots(knots)

  proof anchors_never_multiply(before, @team)
}

// Someone starts to fall exactly when their strength or their grip is exceeded.
spec fn starts_to_fall_if_exceeded(before: Team, after: Team, friend: Friend) -> Bool {
  is_exceeded = before.load(friend) > before.strength(friend)
    or before.grip_needed(friend) > before.grip(friend)
  before.is_falling(friend) or after.is_falling(friend) == is_exceeded
}

spec fn count_new_falls(before: Team, after: Team) -> Int {
  Friend.all.count(friend => after.is_falling(friend) and not before.is_falling(friend))
}

// Nothing but a fall or the loss of the base takes an anchor from their post.
spec fn keeps_post_if_anchoring(before: Team, after: Team, friend: Friend) -> Bool {
  if before.footing(friend) is not :anchor or after.is_falling(friend) { return true }
  if after.tower.stack.is_empty() {
    after.footing(friend) is :ground and after.climber(friend).order is :rest
  } else {
    after.footing(friend) is :anchor
  }
}

// A tick adds no anchor, and leaves none without a base.
proof fn anchors_never_multiply(before: Team, after: Team) {
  require every friend: Friend {
    if after.is_told_to_anchor(friend) {
      before.is_told_to_anchor(friend) and after.tower.stack.size > 0
    }
  }

  claim after.count_told_to_anchor()
    <= if after.tower.stack.is_empty() { 0 } else { before.count_told_to_anchor() }
}

pub proof fn nobody_is_past_the_top(round: Round, friend: Friend) {
  claim 0 <= round.team.tower.feet(friend)
    and round.team.tower.shoulders(friend) < round.pole.height
}

// ## Untying the prizes

// The position of the prize that someone would get if they grabbed now.
pub fn Round.prize_for(self, friend: Friend) -> Int? {
  claim never panics
  claim if result is some(at) {
    0 <= at < @prizes.all.size and can_take(@team, friend, @prizes.all[at])
  }

  // Nothing that they could take is refused, or passed over for something cheaper.
  claim every hung in @prizes.all {
    if can_take(@team, friend, hung) {
      result is some(at) and @prizes.all[at].prize.rupiah >= hung.prize.rupiah
    }
  }

  if not @team.tower.place(friend).is_holding_on() or @team.slip(friend) is not none { return none }
  @knot_of(friend)
}

// The position of the prize whose knot they'd work at, if they were holding on firmly.
fn Round.knot_of(self, friend: Friend) -> Int? {
  @prizes.best_for(friend, @team.tower.shoulders(friend))
}

// Whoever is grabbing works at the knot that they had when the tick began, and braces when there's
// none left.
fn Round.untie_prizes(edit self, knots: [Int?]) {
  proved require knots.size == team_size
  proved require every friend: Friend { knots[Int(friend)] == @knot_of(friend) }
  claim is_own_work(old self, @prizes)
  claim every friend: Friend { is_rewarded(old self, friend, @prizes) }
  claim @team.tower == old @team.tower and @team.grease == old @team.grease
  claim every friend: Friend {
    (was, now) = (old @team.climber(friend), @team.climber(friend))
    now.legs == was.legs
      and now.arms == was.arms
      and (was.order is :grab or now == was)
      and (now.order == was.order or (was.order is :grab and now.order is :brace))
  }

  spec before = self
  for turn, friend in Friend.all {
    invariant @team == before.team and is_fairly_taken(before.prizes, @prizes, before.team)
    invariant is_own_work(before, @prizes)
    invariant every other: Friend { Int(other) >= turn or is_rewarded(before, other, @prizes) }

    prove Int(friend) == turn
    prove if before.prize_for(friend) is some(at) and @prizes.all[at].taker is none {
      @prize_for(friend) == at
    }

    climber = @team.climber(friend)
    if climber.order is :grab and @prize_for(friend) is some(at) and knots[turn] == at {
      if climber.ticks < @prizes.all[at].prize.seconds * ticks_a_second { continue }
      @prizes.award(at, friend, @team.tower.shoulders(friend))
    }
  }

  for friend in Friend.all {
    if @team.climber(friend).order is :grab and @prize_for(friend) is none {
      @team.climber(friend).begin(:brace)
    }
  }
}

// A grabber's knot changes when that prize comes down, or when a swap moves them.
fn Round.start_on_new_knots(edit self, knots: [Int?]) {
  require knots.size == team_size
  claim self == Round { ..old self, team: Team { ..old @team, climbers: @team.climbers } }
  claim every friend: Friend {
    was = old @team.climber(friend)
    is_new = was.order is :grab and @knot_of(friend) != knots[Int(friend)]
    @team.climber(friend)
      == if is_new { Climber { ..was, ticks: 0, has_arrived: false } } else { was }
  }

  for turn, friend in Friend.all {
    if @team.climber(friend).order is :grab and @knot_of(friend) != knots[turn] {
      @team.climber(friend).begin(:grab)
    }
  }
}

// The prize is still there, and the friend is holding on firmly, within an arm's length of it.
spec fn can_take(team: Team, friend: Friend, hung: Hung) -> Bool {
  rise = hung.height - (team.tower.feet(friend) + friend.shoulders)
  reach = friend.arm + hung.prize.radius
  hung.taker is none
    and team.tower.place(friend) is :stacked(_) | :clinging(_)
    and team.slip(friend) is none
    and hung.out * hung.out + rise * rise <= reach * reach
}

// They've been told to grab, and have kept at it for as long as this prize's knot takes.
spec fn has_untied(team: Team, friend: Friend, hung: Hung) -> Bool {
  climber = team.climber(friend)
  climber.order is :grab and climber.ticks >= hung.prize.seconds * ticks_a_second
}

// Each prize is as it was, unless it has just been taken by someone who could take it.
spec fn is_fairly_taken(before: Prizes, after: Prizes, team: Team) -> Bool {
  after.all.size == before.all.size and every at, hung in before.all {
    after.all[at] == hung
      or (after.all[at].taker is some(friend)
        and can_take(team, friend, hung)
        and has_untied(team, friend, hung)
        and after.all[at] == Hung { ..hung, taker: friend })
  }
}

// Each prize that has come down is the one whose knot its taker was working at.
spec fn is_own_work(before: Round, after: Prizes) -> Bool {
  every at, hung in before.prizes.all {
    if hung.taker is none and after.all.get(at)?.taker is some(friend) {
      before.knot_of(friend) == at
    }
  }
}

// Time spent on one knot never counts toward another.
spec fn has_kept_to_one_knot(before: Round, after: Round, friend: Friend) -> Bool {
  climber = after.team.climber(friend)
  is_under_way = climber.order is :grab and climber.ticks > 0
  not is_under_way or after.knot_of(friend) == before.knot_of(friend)
}

// If they had finished untying a prize, it has come down, if only to another who had too.
spec fn is_rewarded(before: Round, friend: Friend, after: Prizes) -> Bool {
  at = before.prize_for(friend) else return true
  not has_untied(before.team, friend, before.prizes.all[at]) or after.all.get(at)?.taker is not none
}
