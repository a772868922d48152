// What one friend has been told to do, and how tired they are.
import ./friends { Friend }

pub const ticks_a_second = 20

pub type Order = climb | brace | wipe | rest | grab | swap(tired: Friend) | down | anchor

// What's under someone's feet. `off` is for anyone who's sliding down, or lying where they fell.
// `anchor` is for someone who's shoring up the base, and not for one who's still on the way.
pub type Footing = ground | anchor | stack | back | hanging | off

pub const fresh = 100_000
pub type Stamina = Int where 0 <= it <= fresh

// `ticks` is how long they've been following this order, and `has_arrived` is set once an order to
// anchor has brought them to the pole.
pub data Climber {
  order: Order = :rest,
  ticks: Int = 0,
  has_arrived: Bool = false,
  legs: Stamina = fresh,
  arms: Stamina = fresh,
}

pub fn Climber.begin(edit self, order: Order) {
  @order = order
  @ticks = 0
  @has_arrived = false
}

// The load that their legs can bear. Bracing or anchoring locks the knees, and tired legs bear far
// less.
pub fn Climber.strength(self, friend: Friend) -> Int {
  claim 0 < result <= friend.legs
  claim (result == friend.legs) == (@order is :brace | :anchor and @legs == fresh)

  stance = if @order is :brace | :anchor { 100 } else { 88 }
  friend.legs * (35 + 65 * @legs / fresh) * stance / 10_000
}

// The percentage of their hug that their arms can give.
pub fn Climber.hold(self, footing: Footing) -> Int {
  claim 30 <= result <= 100
  claim (result == 100) == (@arms == fresh and not is_loose(footing, @order))

  (45 + 55 * @arms / fresh) * share_of_hug(footing, @order) / 100
}

pub spec fn is_loose(footing: Footing, order: Order) -> Bool {
  order is :wipe | :grab or (order is :rest and footing is :stack)
}

// Tiredness never makes anyone stronger, and no order beats bracing.
pub proof fn fresh_and_braced_is_best(
  better: Climber,
  worse: Climber,
  friend: Friend,
  footing: Footing,
) {
  require better.order is :brace or better.order == worse.order

  claim if better.legs >= worse.legs { better.strength(friend) >= worse.strength(friend) }
  claim if better.arms >= worse.arms { better.hold(footing) >= worse.hold(footing) }
}

// Wiping and grabbing take a hand off the pole, and resting loosens both.
table share_of_hug(footing: Footing, order: Order) -> Int {
  _      | :wipe or :grab => 80
  :stack | :rest          => 70
  _      | _              => 100
}

// One tick of work or of rest. Legs tire in proportion to their load.
pub fn Climber.tire(edit self, friend: Friend, footing: Footing, load: Int) {
  // The ground tires nobody, and nobody can hang for ever.
  claim if footing is :ground and load == 0 {
    @legs >= min(old @legs + 1, fresh) and @arms >= min(old @arms + 1, fresh)
  }

  claim if footing is :hanging { @arms <= max(old @arms - 1, 0) }

  @ticks += 1
  @legs = (@legs + legs_change(footing, @order) - 100 * load / friend.legs).clamp(0, fresh)
  @arms = (@arms + arms_change(footing, @order)).clamp(0, fresh)
}

table legs_change(footing: Footing, order: Order) -> Int {
  :ground           | :rest => 220
  :ground           | _     => 90
  :stack            | :rest => 60
  :stack or :anchor | _     => 25
  :back or :hanging | _     => -20
  _                 | _     => 0
}

table arms_change(footing: Footing, order: Order) -> Int {
  :ground           | :rest          => 260
  :ground           | _              => 100
  :stack            | :rest          => 200
  :stack            | :wipe or :grab => -60
  :stack or :anchor | _              => -40
  :back             | :rest          => 60
  :back             | _              => -60
  :hanging          | _              => -140
  :off              | _              => 0
}

// A rest is worth its looser grip: in the stack or on the ground, nothing else restores as much.
claim every order: Order {
  every footing in [Footing.ground, Footing.stack] {
    order is :rest
      or (legs_change(footing, :rest) > max(legs_change(footing, order), 0)
        and arms_change(footing, :rest) > max(arms_change(footing, order), 0))
  }
}

// An anchor is as strong as someone who braces in the stack, and tires just as they would.
pub proof fn anchoring_is_like_bracing(climber: Climber, friend: Friend) {
  claim Climber { ..climber, order: :anchor }.strength(friend)
    == Climber { ..climber, order: :brace }.strength(friend)
  claim legs_change(:anchor, :anchor) == legs_change(:stack, :brace)
  claim arms_change(:anchor, :anchor) == arms_change(:stack, :brace)
}

// A fall knocks the wind out of anyone.
pub fn Climber.bruise(edit self) {
  @legs = max(@legs - 15_000, 0)
  @arms = max(@arms - 15_000, 0)
}
