// Why nobody ever gets past the top of the pole. This is all proof, and none of it runs.
//
// Climbing stops at the top, but a swap lifts everyone above it, and nothing checks that. It's safe
// because each pole's height leaves room for any stack that can be built on it to be made taller.
import ./friends { Friend, team_size }
import ./tower { Tower, has_a_free_level, max_height }

// How far everyone's shoulders stay below the top.
pub const margin = 15

// Nobody's shoulders are higher than Agus's, and only Ujang's are lower than Dewi's.
const tallest = Friend.agus.shoulders
const second_shortest = Friend.dewi.shoulders
const shortest = Friend.ujang.shoulders

// If the shortest stack of some number of friends fits on the pole, then so does the tallest.
pub spec fn leaves_room_for_swaps(pole_height: Int) -> Bool {
  tallest + margin <= pole_height <= max_height and every size in 1..=team_size {
    if shortest + (size - 1) * second_shortest + margin <= pole_height {
      size * tallest + margin <= pole_height
    }
  }
}

// Everyone is below the top, and would be whoever was swapped into the stack.
pub spec fn fits(tower: Tower, pole_height: Int) -> Bool {
  tower.stack.size * tallest + margin <= pole_height and every friend: Friend {
    tower.place(friend) is :stacked(_)
      or tower.feet(friend) + friend.shoulders + margin <= pole_height
  }
}

// Whoever stands at a level of the stack is below the top, whether or not they're there now.
pub proof fn any_level_fits(tower: Tower, pole_height: Int) {
  require fits(tower, pole_height)
  claim every friend: Friend {
    if tower.place(friend) is :stacked(_) { tower.feet(friend) + tallest + margin <= pole_height }
  }
}

// Someone who has climbed as high as the top of the stack can join it.
pub proof fn one_more_fits(tower: Tower, friend: Friend, pole_height: Int) {
  require leaves_room_for_swaps(pole_height), fits(tower, pole_height)
  claim if tower.place(friend) is :clinging(feet) and feet == tower.top() {
    (tower.stack.size + 1) * tallest + margin <= pole_height
  }

  if tower.place(friend) is :clinging(_) { has_a_free_level(tower, friend) }
  proof bound_height(tower, tower.stack.size)
}

spec fn height_below(tower: Tower, level: Int) -> Int {
  tower.stack[..level].sum(friend => friend.shoulders)
}

proof fn bound_height(tower: Tower, level: Int) {
  require 0 <= level <= tower.stack.size

  spec has_ujang = tower.place(:ujang) is :stacked(his) and his < level
  claim height_below(tower, level) <= level * tallest
  claim height_below(tower, level)
    >= level * second_shortest - if has_ujang { second_shortest - shortest } else { 0 }

  if level > 0 { bound_height(tower, level - 1) }
}
