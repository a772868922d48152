// The team at one moment, and the forces on each of them. Forces are in kilograms.
import ./climber { Climber, Footing, fresh, is_loose }
import ./friends { Friend, team_size }
import ./grease { Grease, band_height, full_coat, hands_capacity }
import ./tower { Tower }

pub data Team { tower: Tower, climbers: [Climber; team_size], grease: Grease }

pub fn Team.new(take grease: Grease) -> Team {
  Team { tower: Tower(), climbers: [Climber {}; team_size], grease }
}

pub fn Team.climber(self, friend: Friend) -> edit Climber { @climbers[Int(friend)] }

// These two bound how long anyone has followed an order, so that the count can't overflow.
pub spec fn Team.has_worked_at_most(self, ticks: Int) -> Bool {
  every friend: Friend { 0 <= @climber(friend).ticks <= ticks }
}

pub spec fn Team.has_worked_no_longer_than(self, before: Team) -> Bool {
  every friend: Friend {
    @climber(friend).ticks == 0 or @climber(friend).ticks == before.climber(friend).ticks
  }
}

pub fn Team.footing(self, friend: Friend) -> Footing {
  match @tower.place(friend) {
    :ground => if @is_told_to_anchor(friend) and @climber(friend).has_arrived {
      :anchor
    } else {
      :ground
    }
    :stacked(_) => :stack
    :clinging(_) => if @tower.is_hanging(friend) { :hanging } else { :back }
    :descending(_) | :falling(_) | :sprawled => :off
  }
}

pub fn Team.is_falling(self, friend: Friend) -> Bool { @tower.place(friend) is :falling(_) }

// They're an anchor, or on the way to be one.
pub fn Team.is_told_to_anchor(self, friend: Friend) -> Bool {
  @tower.place(friend) is :ground and @climber(friend).order is :anchor
}

pub fn Team.count_told_to_anchor(self) -> Int {
  Friend.all.count(friend => @is_told_to_anchor(friend))
}

// The most that friction can hold for someone, given the grease under their arms and on their
// hands.
pub fn Team.grip(self, friend: Friend) -> Int {
  claim 0 < result <= friend.hug
  claim if result == friend.hug {
    @climber(friend).arms == fresh and not is_loose(@footing(friend), @climber(friend).order)
  }

  claim never panics

  arms = @climber(friend).hold(@footing(friend))
  friend.hug * @pole_percent(friend) * @hands_percent(friend) * arms / 1_000_000
}

// How much of a hug is left by the grease on the pole, and by that on the hands.
fn Team.pole_percent(self, friend: Friend) -> Int {
  shoulders = @tower.shoulders(friend)
  lower = min(@grease.on_pole(shoulders), full_coat)
  upper = min(@grease.just_above(shoulders), full_coat)
  100 - 80 * ((lower + upper) / 2) / full_coat
}

fn Team.hands_percent(self, friend: Friend) -> Int {
  100 - 25 * min(@grease.on_hands(friend), hands_capacity) / hands_capacity
}

// Wiping the pole, cleaning one's hands and resting one's arms never make a grip worse.
pub proof fn cleaning_never_hurts(clean: Team, dirty: Team, friend: Friend) {
  require clean.tower == dirty.tower
  require clean.grease.bands.size == dirty.grease.bands.size
  require every band, amount in clean.grease.bands { amount <= dirty.grease.bands[band] }
  require clean.grease.on_hands(friend) <= dirty.grease.on_hands(friend)
  require clean.climber(friend).order == dirty.climber(friend).order
  require clean.climber(friend).arms >= dirty.climber(friend).arms

  claim clean.grip(friend) >= dirty.grip(friend)

  spec footing = clean.footing(friend)
  prove dirty.climber(friend).hold(dirty.footing(friend)) == dirty.climber(friend).hold(footing)

  // Fresher arms hold at least as much.
  proof climber.fresh_and_braced_is_best(
    clean.climber(friend),
    dirty.climber(friend),
    friend,
    footing,
  )
  proof product_grows(
    friend.hug,
    (clean.pole_percent(friend), clean.hands_percent(friend), clean.climber(friend).hold(footing)),
    (dirty.pole_percent(friend), dirty.hands_percent(friend), dirty.climber(friend).hold(footing)),
  )
}

// Height only matters through the grease: where the coat is even, no part of the pole is easier to
// hold than another.
pub proof fn an_even_coat_is_as_slick_anywhere(here: Team, there: Team, friend: Friend, coat: Int) {
  require here.grease == there.grease and here.grease.bands.all(amount => amount == coat)
  require here.climber(friend) == there.climber(friend)
  require here.footing(friend) == there.footing(friend)
  require here.tower.shoulders(friend) < here.grease.bands.size * band_height
  require there.tower.shoulders(friend) < here.grease.bands.size * band_height

  claim here.grip(friend) == there.grip(friend)

  prove here.pole_percent(friend) == there.pole_percent(friend)
}

proof fn product_grows(hug: Int, more: (Int, Int, Int), less: (Int, Int, Int)) {
  require hug >= 0, more.0 >= less.0 >= 0, more.1 >= less.1 >= 0, more.2 >= less.2 >= 0
  claim hug * more.0 * more.1 * more.2 >= hug * less.0 * less.1 * less.2
}

// How much of their own weight someone on the tower passes to the pole. Only bracing does that.
pub fn Team.friction(self, friend: Friend) -> Int {
  claim 0 <= result <= min(friend.weight, @grip(friend))
  claim (result > 0) == (@climber(friend).order is :brace)
  claim never panics

  if @climber(friend).order is :brace { min(@grip(friend) / 2, friend.weight) } else { 0 }
}

// Whether `upper` weighs on `lower`, by standing above them or by climbing over them.
pub fn Team.weighs_on(self, upper: Friend, lower: Friend) -> Bool {
  claim result == is_above(@tower, upper, lower)

  @footing(lower) is :stack
    and @footing(upper) is :stack | :back
    and @tower.feet(upper) > @tower.feet(lower)
}

// The same, by the order of the stack. Someone who hangs from the pole alone is above nobody.
spec fn is_above(tower: Tower, upper: Friend, lower: Friend) -> Bool {
  :stacked(level) = tower.place(lower) else return false
  match tower.place(upper) {
    :stacked(upper_level) => upper_level > level
    :clinging(feet) => tower.feet(lower) < feet <= tower.top()
    else => false
  }
}

// What one friend adds to another's load.
pub spec fn pressure(team: Team, upper: Friend, lower: Friend) -> Int {
  opaque

  claim result >= 0

  if is_above(team.tower, upper, lower) { upper.weight - team.friction(upper) } else { 0 }
}

pub fn Team.weight_above(self, friend: Friend) -> Int {
  Friend.all.sum(other => if @weighs_on(other, friend) { other.weight } else { 0 })
}

pub fn Team.friction_above(self, friend: Friend) -> Int {
  Friend.all.sum(other => if @weighs_on(other, friend) { @friction(other) } else { 0 })
}

// What someone would bear if there were no anchors.
pub fn Team.load_alone(self, friend: Friend) -> Int {
  claim result == Friend.all.sum(other => pressure(self, other, friend))

  // The pole never pulls anyone up, and never adds to what they carry.
  claim 0 <= result <= @weight_above(friend)
  claim result <= Friend.all.sum(other => other.weight)

  @weight_above(friend) - @friction_above(friend)
}

// What the legs of a base and of the anchors can bear between them, when they're fresh and braced.
pub fn Team.legs_with_anchors(self, base: Friend) -> Int {
  base.legs + Friend.all.sum(other => if @footing(other) is :anchor { other.legs } else { 0 })
}

// What someone takes off the base, which is nothing unless they're an anchor.
fn Team.share(self, friend: Friend, base: Friend) -> Int {
  claim 0 <= result <= @load_alone(base)
  claim never panics

  if @footing(friend) is not :anchor { return 0 }
  @load_alone(base) * friend.legs / @legs_with_anchors(base)
}

pub fn Team.load(self, friend: Friend) -> Int {
  claim 0 <= result <= Friend.all.sum(other => other.weight)

  // Anchors only take load from the base, and never add to it.
  claim @footing(friend) is :anchor or result <= @load_alone(friend)
  claim if @footing(friend) is not :anchor and @tower.base() != friend {
    result == @load_alone(friend)
  }

  claim if Friend.all.all(other => @footing(other) is not :anchor) { result == @load_alone(friend) }

  claim never panics

  base = @tower.base() else return 0
  if @footing(friend) is :anchor { return @share(friend, base) }
  if friend != base { return @load_alone(friend) }
  @load_alone(base) - Friend.all.sum(other => @share(other, base))
}

// The grip that it takes to stay on. Someone who's hanging needs to hold their whole weight. On the
// tower they only need to keep their balance, which is harder under a load.
pub fn Team.grip_needed(self, friend: Friend) -> Int {
  // Nobody stays up the pole for nothing, and nobody needs grip anywhere else.
  claim result >= 0
  claim (result > 0) == (@tower.place(friend).is_holding_on() and @tower.feet(friend) > 0)
  claim if @tower.place(friend) is :clinging(feet) and feet > @tower.top() {
    result == friend.weight
  }

  match @footing(friend) {
    :hanging => friend.weight
    :stack | :back if @tower.feet(friend) > 0 => (friend.weight + @load(friend)) / 6
    else => 0
  }
}

pub fn Team.strength(self, friend: Friend) -> Int {
  claim (result >= friend.legs)
    == (@climber(friend).order is :brace | :anchor and @climber(friend).legs == fresh)

  @climber(friend).strength(friend)
}

pub proof fn tired_legs_never_bear_more(rested: Team, tired: Team, friend: Friend) {
  require rested.climber(friend).order == tired.climber(friend).order
  require rested.climber(friend).legs >= tired.climber(friend).legs

  claim rested.strength(friend) >= tired.strength(friend)
}

pub type Slip = legs | grip

// Why someone can't stay where they are, or none if they can.
pub fn Team.slip(self, friend: Friend) -> Slip? {
  claim (result is not none)
    == (@load(friend) > @strength(friend) or @grip_needed(friend) > @grip(friend))
  claim if result is not none {
    @tower.place(friend).is_holding_on() or @footing(friend) is :anchor
  }

  claim never panics

  if @load(friend) > @strength(friend) { return :legs }
  if @grip_needed(friend) > @grip(friend) { return :grip }
  none
}

pub fn Team.is_anyone_slipping(self) -> Bool { Friend.all.any(friend => @slip(friend) is not none) }

// The base and the anchors, or nobody if there are no anchors.
pub fn Team.sharers(self) -> List<Friend> {
  if Friend.all.all(friend => @footing(friend) is not :anchor) { return [] }
  Friend.all.filter(friend => @footing(friend) is :anchor or @tower.base() == friend)
}

// How near someone is to slipping, as the percentage of their strength or grip that's in use.
pub fn Team.strain(self, friend: Friend) -> Int {
  max(percent(@load(friend), @strength(friend)), percent(@grip_needed(friend), @grip(friend)))
}

fn percent(part: Int, whole: Int) -> Int { 100 * part / max(whole, 1) }

// Weight passes down. Each friend in the stack bears the one on their shoulders and all of that
// one's load, less what that one passes to the pole. They only bear more if someone is on their
// back, and only a base who has anchors bears less.
pub proof fn weight_passes_down(team: Team, level: Int) {
  require 0 <= level < team.tower.stack.size - 1

  spec lower = team.tower.stack[level]
  spec upper = team.tower.stack[level + 1]
  spec passed = team.load(upper) + upper.weight - team.friction(upper)
  spec borne = team.load(lower) + if level == 0 { load_on_anchors(team) } else { 0 }
  claim borne >= passed
  claim if Friend.all.all(other => team.footing(other) is not :back) { borne == passed }

  if level == 0 { shares_add_up(team, lower) }
  prove borne == team.load_alone(lower) and team.load(upper) == team.load_alone(upper)
  prove pressure(team, upper, lower) == upper.weight - team.friction(upper)
  prove pressure(team, upper, upper) == 0
  prove every other: Friend { pressure(team, other, lower) >= pressure(team, other, upper) }
  prove every other: Friend {
    other == upper
      or team.footing(other) is :back
      or pressure(team, other, lower) == pressure(team, other, upper)
  }
}

spec fn load_on_anchors(team: Team) -> Int {
  Friend.all.sum(friend => if team.footing(friend) is :anchor { team.load(friend) } else { 0 })
}

// Sharing loses no weight and makes none up.
pub proof fn shares_add_up(team: Team, base: Friend) {
  require team.tower.base() == base

  claim team.load(base) + load_on_anchors(team)
    == Friend.all.sum(other => pressure(team, other, base))
  claim team.load(base) + load_on_anchors(team)
    == team.weight_above(base) - team.friction_above(base)
}

// An anchor's share is in proportion to their fresh legs, and is rounded down.
pub proof fn shares_go_by_legs(team: Team, base: Friend, anchor: Friend) {
  require team.tower.base() == base, team.footing(anchor) is :anchor

  spec legs = Friend.all.sum(friend => if friend == base or team.footing(friend) is :anchor {
    friend.legs
  } else {
    0
  })

  claim team.load(anchor) * legs
    <= team.load_alone(base) * anchor.legs
    < (team.load(anchor) + 1) * legs
}

// With the same stack and the same anchors, the same weight makes the same load.
pub proof fn same_weight_is_same_load(one: Team, two: Team, friend: Friend) {
  require one.tower.stack == two.tower.stack
  require every other: Friend {
    (one.footing(other) is :anchor) == (two.footing(other) is :anchor)
  }

  require if one.footing(friend) is :anchor and one.tower.base() is some(base) {
    one.load_alone(base) == two.load_alone(base)
  } else {
    one.load_alone(friend) == two.load_alone(friend)
  }

  claim one.load(friend) == two.load(friend)

  if one.tower.base() is some(base) and one.load_alone(base) == two.load_alone(base) {
    prove one.legs_with_anchors(base) == two.legs_with_anchors(base)
    prove every other: Friend { one.share(other, base) == two.share(other, base) }
  }
}
