// The team at one moment, and the forces on each of them. Forces are in kilograms.
import ./climber { Climber, Footing, fresh, is_loose }
import ./friends { Friend, team_size }
import ./grease { Grease, band_height, full_coat, hands_capacity }
import ./tower { Tower }

pub data Team { tower: Tower, climbers: [Climber; team_size], grease: Grease }

pub fn Team.new(take grease: Grease) -> Team {
  Team { tower: Tower(), climbers: [Climber {}; team_size], grease }
}

pub fn Team.climber(self, friend: Friend) -> edit Climber { @climbers[Int(friend)] }

// These two bound how long anyone has followed an order, so that the count can't overflow.
pub spec fn Team.has_worked_at_most(self, ticks: Int) -> Bool {
  every friend: Friend { 0 <= @climber(friend).ticks <= ticks }
}

pub spec fn Team.has_worked_no_longer_than(self, before: Team) -> Bool {
  every friend: Friend {
    @climber(friend).ticks == 0 or @climber(friend).ticks == before.climber(friend).ticks
  }
}

pub fn Team.footing(self, friend: Friend) -> Footing {
  match @tower.place(friend) {
    :ground => :ground
    :stacked(_) => :stack
    :clinging(_) => if @tower.is_hanging(friend) { :hanging } else { :back }
    :descending(_) | :falling(_) | :sprawled => :off
  }
}

pub fn Team.is_falling(self, friend: Friend) -> Bool { @tower.place(friend) is :falling(_) }

// The most that friction can hold for someone, given the grease under their arms and on their
// hands.
pub fn Team.grip(self, friend: Friend) -> Int {
  claim 0 < result <= friend.hug
  claim if result == friend.hug {
    @climber(friend).arms == fresh and not is_loose(@footing(friend), @climber(friend).order)
  }

  claim never panics

  arms = @climber(friend).hold(@footing(friend))
  friend.hug * @pole_percent(friend) * @hands_percent(friend) * arms / 1_000_000
}

// How much of a hug is left by the grease on the pole, and by that on the hands.
fn Team.pole_percent(self, friend: Friend) -> Int {
  shoulders = @tower.shoulders(friend)
  lower = min(@grease.on_pole(shoulders), full_coat)
  upper = min(@grease.just_above(shoulders), full_coat)
  100 - 80 * ((lower + upper) / 2) / full_coat
}

fn Team.hands_percent(self, friend: Friend) -> Int {
  100 - 25 * min(@grease.on_hands(friend), hands_capacity) / hands_capacity
}

// Wiping the pole, cleaning one's hands and resting one's arms never make a grip worse.
pub proof fn cleaning_never_hurts(clean: Team, dirty: Team, friend: Friend) {
  require clean.tower == dirty.tower
  require clean.grease.bands.size == dirty.grease.bands.size
  require every band, amount in clean.grease.bands { amount <= dirty.grease.bands[band] }
  require clean.grease.on_hands(friend) <= dirty.grease.on_hands(friend)
  require clean.climber(friend).order == dirty.climber(friend).order
  require clean.climber(friend).arms >= dirty.climber(friend).arms

  claim clean.grip(friend) >= dirty.grip(friend)

  spec footing = clean.footing(friend)
  prove dirty.footing(friend) == footing
  proof climber.fresh_and_braced_is_best(
    clean.climber(friend),
    dirty.climber(friend),
    friend,
    footing,
  )
  proof product_grows(
    friend.hug,
    (clean.pole_percent(friend), clean.hands_percent(friend), clean.climber(friend).hold(footing)),
    (dirty.pole_percent(friend), dirty.hands_percent(friend), dirty.climber(friend).hold(footing)),
  )
}

// Height only matters through the grease: where the coat is even, no part of the pole is easier to
// hold than another.
pub proof fn an_even_coat_is_as_slick_anywhere(here: Team, there: Team, friend: Friend, coat: Int) {
  require here.grease == there.grease and here.grease.bands.all(amount => amount == coat)
  require here.climber(friend) == there.climber(friend)
  require here.footing(friend) == there.footing(friend)
  require here.tower.shoulders(friend) < here.grease.bands.size * band_height
  require there.tower.shoulders(friend) < here.grease.bands.size * band_height

  claim here.grip(friend) == there.grip(friend)

  prove here.pole_percent(friend) == there.pole_percent(friend)
}

proof fn product_grows(hug: Int, more: (Int, Int, Int), less: (Int, Int, Int)) {
  require hug >= 0, more.0 >= less.0 >= 0, more.1 >= less.1 >= 0, more.2 >= less.2 >= 0
  claim hug * more.0 * more.1 * more.2 >= hug * less.0 * less.1 * less.2
}

// How much of their own weight someone on the tower passes to the pole. Only bracing does that.
pub fn Team.friction(self, friend: Friend) -> Int {
  claim 0 <= result <= min(friend.weight, @grip(friend))
  claim (result > 0) == (@climber(friend).order is :brace)
  claim never panics

  if @climber(friend).order is :brace { min(@grip(friend) / 2, friend.weight) } else { 0 }
}

// Whether `upper` weighs on `lower`, by standing above them or by climbing over them.
pub fn Team.weighs_on(self, upper: Friend, lower: Friend) -> Bool {
  claim result == is_above(@tower, upper, lower)

  @footing(lower) is :stack
    and @footing(upper) is :stack | :back
    and @tower.feet(upper) > @tower.feet(lower)
}

// The same, by the order of the stack. Someone who hangs from the pole alone is above nobody.
spec fn is_above(tower: Tower, upper: Friend, lower: Friend) -> Bool {
  :stacked(level) = tower.place(lower) else return false
  match tower.place(upper) {
    :stacked(upper_level) => upper_level > level
    :clinging(feet) => tower.feet(lower) < feet <= tower.top()
    else => false
  }
}

// What one friend adds to another's load.
spec fn pressure(team: Team, upper: Friend, lower: Friend) -> Int {
  opaque

  claim result >= 0

  if is_above(team.tower, upper, lower) { upper.weight - team.friction(upper) } else { 0 }
}

pub fn Team.weight_above(self, friend: Friend) -> Int {
  Friend.all.sum(other => if @weighs_on(other, friend) { other.weight } else { 0 })
}

pub fn Team.friction_above(self, friend: Friend) -> Int {
  Friend.all.sum(other => if @weighs_on(other, friend) { @friction(other) } else { 0 })
}

pub fn Team.load(self, friend: Friend) -> Int {
  claim result == Friend.all.sum(other => pressure(self, other, friend))

  // The pole never pulls anyone up, and never adds to what they carry.
  claim 0 <= result <= @weight_above(friend)
  claim result <= Friend.all.sum(other => other.weight)

  @weight_above(friend) - @friction_above(friend)
}

// The grip that it takes to stay on. Someone who's hanging needs to hold their whole weight. On the
// tower they only need to keep their balance, which is harder under a load.
pub fn Team.grip_needed(self, friend: Friend) -> Int {
  // Nobody stays up the pole for nothing, and nobody needs grip anywhere else.
  claim result >= 0
  claim (result > 0) == (@tower.place(friend).is_holding_on() and @tower.feet(friend) > 0)
  claim if @tower.place(friend) is :clinging(feet) and feet > @tower.top() {
    result == friend.weight
  }

  match @footing(friend) {
    :hanging => friend.weight
    :stack | :back if @tower.feet(friend) > 0 => (friend.weight + @load(friend)) / 6
    else => 0
  }
}

pub fn Team.strength(self, friend: Friend) -> Int {
  claim (result >= friend.legs)
    == (@climber(friend).order is :brace and @climber(friend).legs == fresh)

  @climber(friend).strength(friend)
}

pub proof fn tired_legs_never_bear_more(rested: Team, tired: Team, friend: Friend) {
  require rested.climber(friend).order == tired.climber(friend).order
  require rested.climber(friend).legs >= tired.climber(friend).legs

  claim rested.strength(friend) >= tired.strength(friend)
}

pub type Slip = legs | grip

// Why someone can't stay where they are, or none if they can.
pub fn Team.slip(self, friend: Friend) -> Slip? {
  claim (result is not none)
    == (@load(friend) > @strength(friend) or @grip_needed(friend) > @grip(friend))
  claim if result is not none { @tower.place(friend).is_holding_on() }
  claim never panics

  if @load(friend) > @strength(friend) { return :legs }
  if @grip_needed(friend) > @grip(friend) { return :grip }
  none
}

pub fn Team.is_anyone_slipping(self) -> Bool { Friend.all.any(friend => @slip(friend) is not none) }

// How near someone is to slipping, as the percentage of their strength or grip that's in use.
pub fn Team.strain(self, friend: Friend) -> Int {
  max(percent(@load(friend), @strength(friend)), percent(@grip_needed(friend), @grip(friend)))
}

fn percent(part: Int, whole: Int) -> Int { 100 * part / max(whole, 1) }

// Weight passes down. Each friend in the stack bears the one on their shoulders and all of that
// one's load, less what that one passes to the pole. They only bear more if someone is on their
// back.
pub proof fn weight_passes_down(team: Team, level: Int) {
  require 0 <= level < team.tower.stack.size - 1

  spec lower = team.tower.stack[level]
  spec upper = team.tower.stack[level + 1]
  spec passed = team.load(upper) + upper.weight - team.friction(upper)
  claim team.load(lower) >= passed
  claim if Friend.all.all(other => team.footing(other) is not :back) { team.load(lower) == passed }

  prove pressure(team, upper, lower) == upper.weight - team.friction(upper)
  prove pressure(team, upper, upper) == 0
  prove every other: Friend { pressure(team, other, lower) >= pressure(team, other, upper) }
  prove every other: Friend {
    other == upper
      or team.footing(other) is :back
      or pressure(team, other, lower) == pressure(team, other, upper)
  }
}
