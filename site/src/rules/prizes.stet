// The prizes on the pole, who can reach them, and who has taken them.
import ./friends { Friend }
import ./tower { Height, ShoulderHeight, max_height }

// A prize fills a circle of its `radius`, and touching any part of it is enough. The heavier ones
// are tied on more tightly, and take more `seconds` to undo.
pub table Prize | title: Str       | rupiah: Int | radius: Int | seconds: Int {
  crackers      | "Tin of kerupuk" | 25_000      | 20          | 1
  sandals       | "Sandals"        | 40_000      | 20          | 1
  noodles       | "Box of noodles" | 110_000     | 22          | 2
  kettle        | "Kettle"         | 150_000     | 22          | 2
  fan           | "Fan"            | 250_000     | 26          | 2
  cooker        | "Rice cooker"    | 400_000     | 22          | 3
  tv            | "Television"     | 1_200_000   | 30          | 3
  bicycle       | "Bicycle"        | 1_500_000   | 48          | 4
  flag          | "Flag"           | 1_000_000   | 25          | 2
}

pub type Offset = Int where -max_height <= it <= max_height

// The middle of the prize is `out` to the right of the pole, and `height` above the ground.
pub data Hung { prize: Prize, out: Offset, height: Height, taker: Friend? = none }

// Whether a friend whose shoulders are against the pole, at that height, can touch the prize.
pub fn Hung.is_in_reach(self, friend: Friend, shoulders: ShoulderHeight) -> Bool {
  claim if result {
    (@height - shoulders).abs() <= friend.arm + @prize.radius
      and @out.abs() <= friend.arm + @prize.radius
  }

  rise = @height - shoulders
  reach = friend.arm + @prize.radius
  @out * @out + rise * rise <= reach * reach
}

pub fn Hung.is_on_offer(self, friend: Friend, shoulders: ShoulderHeight) -> Bool {
  @taker is none and @is_in_reach(friend, shoulders)
}

pub type Prizes { pub readonly all: List<Hung> }
  // No prize is added, moved or exchanged, and one that has been taken stays with its taker.
  claim every method {
    @all.size == old @all.size and every at, hung in old @all {
      @all[at] == hung
        or (hung.taker is none and @all[at] == Hung { ..hung, taker: @all[at].taker })
    }
  }

pub fn Prizes.new(take all: List<Hung>) -> Prizes { Prizes { all } }

// The position of the most valuable prize that's still there and can be reached.
pub fn Prizes.best_for(self, friend: Friend, shoulders: ShoulderHeight) -> Int? {
  claim (result is none) == @all.all(hung => not hung.is_on_offer(friend, shoulders))
  claim if result is some(at) {
    0 <= at < @all.size and @all[at].is_on_offer(friend, shoulders)
  }

  // Of two that are worth the same, it's the first.
  claim if result is some(at) {
    every other, hung in @all {
      if hung.is_on_offer(friend, shoulders) {
        hung.prize.rupiah < @all[at].prize.rupiah
          or (hung.prize.rupiah == @all[at].prize.rupiah and at <= other)
      }
    }
  }

  var best: Int? = none
  for at, hung in @all {
    if not hung.is_on_offer(friend, shoulders) { continue }
    if best is some(other) and @all[other].prize.rupiah >= hung.prize.rupiah { continue }
    best = at
  }

  best
}

// This is the only way to take a prize, and every caller has to prove that it may.
pub fn Prizes.award(edit self, at: Int, friend: Friend, shoulders: ShoulderHeight) {
  proved require 0 <= at < @all.size and @all[at].is_on_offer(friend, shoulders)

  @all[at].taker = friend
}

pub fn Prizes.won(self) -> List<Hung> { @all.filter(hung => hung.taker is not none) }
pub fn Prizes.rupiah_won(self) -> Int { @won().sum(hung => hung.prize.rupiah) }
pub fn Prizes.rupiah_in_all(self) -> Int { @all.sum(hung => hung.prize.rupiah) }
pub fn Prizes.are_all_won(self) -> Bool { @all.all(hung => hung.taker is not none) }

// One star is for winning anything, two for half of what there is by value, and three for it all.
pub fn Prizes.stars(self) -> Int {
  claim (result == 0) == @all.all(hung => hung.taker is none)
  claim (result == 3) == (@all.size > 0 and @all.all(hung => hung.taker is not none))

  if @won().is_empty() { return 0 }
  if @are_all_won() { 3 } else if @rupiah_won() * 2 >= @rupiah_in_all() { 2 } else { 1 }
}
