test "legs bear from 35% of their best when they're spent, and 88% of that unless they're braced" {
  for (legs, braced, loose) in [(fresh, 260, 228), (50_000, 174, 153), (0, 91, 80)] {
    expect Climber { order: :brace, legs, arms: 7 }.strength(:bambang) == braced
    for order in [Order.climb, :wipe, :rest, :grab, :swap(:dewi), :down] {
      expect Climber { order, legs, arms: 7 }.strength(:bambang) == loose
    }
  }
}

test "arms give from 45% of a hug when they're spent, to all of it when they're fresh" {
  for (arms, hold) in [(fresh, 100), (99_999, 99), (50_000, 72), (0, 45)] {
    expect Climber { order: :brace, legs: 7, arms }.hold(:stack) == hold
  }
}

// Each row of figures below has one for each of these orders.
const orders: List<Order> = [:climb, :brace, :wipe, :rest, :grab, :swap(:dewi), :down]

fn holds(footing: Footing) -> List<Int> { orders.map(order => Climber { order }.hold(footing)) }

test "a busy hand loosens a hug anywhere, and resting does only in the stack" {
  expect holds(:stack) == [100, 100, 80, 70, 80, 100, 100]
  expect holds(:back) == [100, 100, 80, 100, 80, 100, 100]
  expect holds(:hanging) == [100, 100, 80, 100, 80, 100, 100]
}

// What one tick does to the legs and the arms of Butet, when she's half spent.
fn change(footing: Footing, order: Order, load: Int = 0) -> (Int, Int) {
  var climber = Climber { order, legs: 50_000, arms: 40_000 }
  climber.tire(:butet, footing, load)
  (climber.legs - 50_000, climber.arms - 40_000)
}

fn legs_changes(footing: Footing) -> List<Int> { orders.map(order => change(footing, order).0) }
fn arms_changes(footing: Footing) -> List<Int> { orders.map(order => change(footing, order).1) }

test "legs recover on the ground and in the stack, most of all at rest, and tire from clinging" {
  expect legs_changes(:ground) == [90, 90, 90, 220, 90, 90, 90]
  expect legs_changes(:stack) == [25, 25, 25, 60, 25, 25, 25]
  expect legs_changes(:back) == [-20; 7] and legs_changes(:hanging) == [-20; 7]
  expect legs_changes(:off) == [0; 7]
}

test "arms recover on the ground or at rest, but never while hanging" {
  expect arms_changes(:ground) == [100, 100, 100, 260, 100, 100, 100]
  expect arms_changes(:stack) == [-40, -40, -60, 200, -60, -40, -40]
  expect arms_changes(:back) == [-60, -60, -60, 60, -60, -60, -60]
  expect arms_changes(:hanging) == [-140; 7] and arms_changes(:off) == [0; 7]
}

test "a load tires the legs by its share of what they can bear when fresh, and spares the arms" {
  // Butet can bear 235 kg, so these are a fifth and all of it.
  expect change(:stack, :brace, load: 47) == (25 - 20, -40)
  expect change(:stack, :brace, load: 235) == (25 - 100, -40)
  expect change(:stack, :rest, load: 235) == (60 - 100, 200)
}

test "stamina stops at spent and at fresh" {
  var climber = Climber { order: :rest, ticks: 4, legs: 10, arms: 10 }
  climber.tire(:butet, :hanging, 0)
  expect climber == Climber { order: :rest, ticks: 5, legs: 0, arms: 0 }
  climber = Climber { legs: fresh - 10, arms: fresh - 10 }
  climber.tire(:butet, :ground, 0)
  expect climber.legs == fresh and climber.arms == fresh
}

test "a bruise costs the legs and the arms 15% each, or what they have left" {
  var climber = Climber { legs: 60_000, arms: 20_000 }
  climber.bruise()
  expect climber.legs == 45_000 and climber.arms == 5000
  for _ in 0..4 { climber.bruise() }
  expect climber.legs == 0 and climber.arms == 0
}
