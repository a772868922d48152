// Where the grease is. It moves from the pole to shirts, between shirts and hands, and from both to
// the ground. None is ever made or lost.
import ./friends { Friend, team_size }

pub type Milligrams = Int where it >= 0

// The pole's grease is kept in bands, from the ground up.
pub const band_height = 20

// A band with this much on it is as slippery as it can be.
pub const full_coat = 40_000
pub const shirt_capacity = 320_000
pub const hands_capacity = 10_000

// One part in this many seeps from a shirt in a tick.
const seepage_divisor = 16_000

// In milligrams a tick, for a wipe on the ground.
const shirt_scrubbing_rate = 2500
const hand_scrubbing_rate = 120

// In milligrams a tick, for a rest in the stack. This is a rule of its own, which only happens to
// match `hand_scrubbing_rate`. The claims spell out its figure, so as to check it.
const hand_wiping_rate = 120

pub type Grease {
  pub readonly bands: List<Milligrams>,
  pub readonly shirts: [Milligrams; team_size] = [0; team_size],
  pub readonly hands: [Milligrams; team_size] = [0; team_size],
  pub readonly ground: Milligrams = 0,
  // How much was put on the pole before the round.
  pub readonly total: Int,
}
  claim @bands.sum() + @shirts.sum() + @hands.sum() + @ground == @total
  claim every friend: Friend {
    @shirts[Int(friend)] <= shirt_capacity and @hands[Int(friend)] <= hands_capacity
  }
  claim every method { flows_on(old self, self) }

// There's as much as there was. None has gone back onto the pole, or been picked up off the ground.
pub spec fn flows_on(before: Grease, after: Grease) -> Bool {
  after.total == before.total
    and after.ground >= before.ground
    and after.bands.size == before.bands.size
    and every band, amount in before.bands { after.bands[band] <= amount }
}

// Nobody else's shirt or hands have changed.
pub spec fn spares_others(before: Grease, after: Grease, friend: Friend) -> Bool {
  every other: Friend {
    other == friend
      or (after.on_shirt(other) == before.on_shirt(other)
        and after.on_hands(other) == before.on_hands(other))
  }
}

pub fn Grease.new(take bands: List<Milligrams>) -> Grease {
  claim result.bands == bands and result.total == bands.sum()

  total = bands.sum()
  Grease { bands, total }
}

pub fn Grease.on_shirt(self, friend: Friend) -> Milligrams { @shirts[Int(friend)] }
pub fn Grease.on_hands(self, friend: Friend) -> Milligrams { @hands[Int(friend)] }

// There's none above the top of the pole.
pub fn Grease.on_pole(self, height: Int) -> Milligrams { @bands.get(height / band_height) else 0 }

// The next band up, where the hands hold on. From the top band there's only that one to hold.
pub fn Grease.just_above(self, height: Int) -> Milligrams {
  @bands.get(height / band_height + 1) else @on_pole(height)
}

// Rubs up to `most` off one band and onto a shirt. A shirt that's soaked takes no more.
pub fn Grease.wipe(edit self, band: Int, friend: Friend, most: Milligrams) {
  require 0 <= band < @bands.size
  claim @bands[band] + @on_shirt(friend) == old (@bands[band] + @on_shirt(friend))
  claim old @bands[band] - most <= @bands[band] <= old @bands[band]
  claim @bands[band] == max(old @bands[band] - most, 0) or @on_shirt(friend) == shirt_capacity
  claim every other, amount in old @bands { other == band or @bands[other] == amount }
  claim spares_others(old self, self, friend)

  amount = min(min(most, @bands[band]), max(shirt_capacity - @on_shirt(friend), 0))
  @bands[band] -= amount
  @shirts[Int(friend)] += amount
}

// The same, except that what a soaked shirt can't take drops to the ground.
pub fn Grease.scrape(edit self, band: Int, friend: Friend, most: Milligrams) {
  require 0 <= band < @bands.size
  claim @bands[band] == max(old @bands[band] - most, 0)
  claim @ground == old @ground or @on_shirt(friend) == shirt_capacity
  claim every other, amount in old @bands { other == band or @bands[other] == amount }
  claim spares_others(old self, self, friend)

  left = max(@bands[band] - most, 0)
  @wipe(band, friend, most)
  dropped = @bands[band] - left
  @bands[band] = left
  @ground += dropped
}

// Lets a little of the grease on a shirt work its way onto its wearer's hands.
pub fn Grease.seep(edit self, friend: Friend) {
  claim @on_shirt(friend) + @on_hands(friend) == old (@on_shirt(friend) + @on_hands(friend))
  claim @on_hands(friend) >= old @on_hands(friend)
  claim (@on_hands(friend) > old @on_hands(friend))
    == old (@on_shirt(friend) >= seepage_divisor and @on_hands(friend) < hands_capacity)
  claim @bands == old @bands and spares_others(old self, self, friend)

  amount = min(@on_shirt(friend) / seepage_divisor, max(hands_capacity - @on_hands(friend), 0))
  @shirts[Int(friend)] -= amount
  @hands[Int(friend)] += amount
}

// Wipes a little off the hands and onto their own shirt. What a soaked shirt can't take drops to
// the ground.
pub fn Grease.wipe_hands(edit self, friend: Friend) {
  claim @on_hands(friend) == max(old @on_hands(friend) - 120, 0)
  claim @ground == old @ground or @on_shirt(friend) == shirt_capacity
  claim @bands == old @bands and spares_others(old self, self, friend)

  amount = min(@on_hands(friend), hand_wiping_rate)
  soaked_up = min(amount, shirt_capacity - @on_shirt(friend))
  @hands[Int(friend)] -= amount
  @shirts[Int(friend)] += soaked_up
  @ground += amount - soaked_up
}

// Wrings a little out of a shirt, and rubs a little off the hands, into the dust.
pub fn Grease.scrub(edit self, friend: Friend) {
  claim @ground + @on_shirt(friend) + @on_hands(friend)
    == old (@ground + @on_shirt(friend) + @on_hands(friend))
  claim @on_shirt(friend) <= max(old @on_shirt(friend) - 1, 0)
  claim @on_hands(friend) <= max(old @on_hands(friend) - 1, 0)
  claim @bands == old @bands and spares_others(old self, self, friend)

  from_shirt = min(@on_shirt(friend), shirt_scrubbing_rate)
  from_hands = min(@on_hands(friend), hand_scrubbing_rate)
  @shirts[Int(friend)] -= from_shirt
  @hands[Int(friend)] -= from_hands
  @ground += from_shirt + from_hands
}

pub data Grams { pole: Int, shirts: Int, hands: Int, ground: Int }

// Rounding the running totals, and not each part, keeps the figures adding up.
pub fn Grease.in_grams(self) -> Grams {
  claim result.pole + result.shirts + result.hands + result.ground == @total.floor_div(1000)
  claim (result.pole * 1000 - @bands.sum()).abs() < 1000
  claim (result.shirts * 1000 - @shirts.sum()).abs() < 1000
  claim (result.hands * 1000 - @hands.sum()).abs() < 1000
  claim (result.ground * 1000 - @ground).abs() < 1000

  pole = @bands.sum().floor_div(1000)
  with_shirts = (@bands.sum() + @shirts.sum()).floor_div(1000)
  with_hands = (@total - @ground).floor_div(1000)
  ground = @total.floor_div(1000) - with_hands
  Grams { pole, shirts: with_shirts - pole, hands: with_hands - with_shirts, ground }
}
