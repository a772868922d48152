// How each friend moves grease about in one tick.
import ./friends { Friend }
import ./grease { band_height }
import ./team { Team }

// The thousandths of a band's grease that come off in a tick.
const wiping_rate = 9
const sliding_rate = 35
const shinning_rate = 2

// The chest is this far below the shoulders.
const chest = 30

pub fn rub(edit team: Team, friend: Friend) {
  claim team.grease.total == old team.grease.total
  claim team.tower == old team.tower and team.climbers == old team.climbers

  is_wiping = team.climber(friend).order is :wipe
  match team.tower.place(friend) {
    :ground if is_wiping => team.grease.scrub(friend)
    :ground | :sprawled => {}
    :descending(_) | :falling(_) => rub_pole(edit team, friend, 20, sliding_rate)
    _ if is_wiping => rub_pole(edit team, friend, friend.arm, wiping_rate)
    _ if team.tower.is_hanging(friend) => rub_pole(edit team, friend, 20, shinning_rate)
    else => {}
  }

  team.grease.seep(friend)
}

// Rubs the pole from the chest up to `reach` above the shoulders.
fn rub_pole(edit team: Team, friend: Friend, reach: Int, rate: Size) {
  shoulders = team.tower.shoulders(friend)
  lowest = max((shoulders - chest) / band_height, 0)
  highest = min((shoulders + reach) / band_height, team.grease.bands.size - 1)
  for band in lowest..=highest {
    team.grease.wipe(band, friend, (team.grease.bands[band] * rate).ceil_div(1000))
  }
}
