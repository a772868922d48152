// How each friend moves grease about in one tick.
import ./friends { Friend }
import ./grease { band_height, flows_on, shirt_capacity, spares_others }
import ./team { Team }

// The ways to rub the pole. `rate` is the thousandths of a band's grease that come off in a tick.
table Stroke | rate: Size {
  wiping     | 9
  sliding    | 35
  shinning   | 2
}

// In centimeters. The chest is this far below the shoulders, and a hug reaches this far above them.
const chest = 30
const hug_reach = 20

pub fn rub(edit team: Team, friend: Friend) {
  claim flows_on(old team.grease, team.grease)
  claim team.tower == old team.tower and team.climbers == old team.climbers
  claim spares_others(old team.grease, team.grease, friend)

  // Nobody cleans a part of the pole that they couldn't touch.
  spec shoulders = (old team).tower.shoulders(friend)
  claim every band, amount in old team.grease.bands {
    team.grease.bands[band] == amount
      or (team.tower.place(friend) is not :ground | :sprawled
        and shoulders - friend.arm < (band + 1) * band_height
        and band * band_height <= shoulders + friend.arm)
  }

  // A wipe or a slide always takes some off, if there's any at the shoulders and the shirt has
  // room.
  claim has_wiped_if_able(old team, team, friend)
  claim team.grease.bands == old team.grease.bands
    or team.grease.bands.sum() < old team.grease.bands.sum()
  claim has_wiped_if_sliding(old team, team, friend)

  // An anchor neither wipes the pole nor gets any cleaner.
  claim if old team.footing(friend) is :anchor {
    team.grease.bands == old team.grease.bands and team.grease.ground == old team.grease.ground
  }

  // A rest in the stack wipes the hands, and leaves the pole alone. Nothing else cleans them,
  // except a wipe on the ground.
  claim has_wiped_hands_if_resting(old team, team, friend)
  claim if is_resting_in_stack(old team, friend) { team.grease.bands == old team.grease.bands }
  claim if team.grease.on_hands(friend) < old team.grease.on_hands(friend) {
    (team.tower.place(friend), team.climber(friend).order) is (:stacked(_), :rest)
      | (:ground, :wipe)
  }

  is_wiping = team.climber(friend).order is :wipe
  match team.tower.place(friend) {
    :ground if is_wiping => team.grease.scrub(friend)
    :ground | :sprawled => {}
    :descending(_) | :falling(_) => rub_pole(edit team, friend, :sliding)
    _ if is_wiping => rub_pole(edit team, friend, :wiping)
    _ if team.tower.is_hanging(friend) => rub_pole(edit team, friend, :shinning)
    else => {}
  }

  if team.footing(friend) is :stack and team.climber(friend).order is :rest {
    team.grease.wipe_hands(friend)
  } else {
    team.grease.seep(friend)
  }
}

pub spec fn is_resting_in_stack(team: Team, friend: Friend) -> Bool {
  team.tower.place(friend) is :stacked(_) and team.climber(friend).order is :rest
}

// Their hands have lost 120 mg, or all that they had, and their shirt has as much of it as fits.
pub spec fn has_wiped_hands_if_resting(before: Team, after: Team, friend: Friend) -> Bool {
  (was, now) = (before.grease, after.grease)
  wiped = min(was.on_hands(friend), 120)
  not is_resting_in_stack(before, friend)
    or (now.on_hands(friend) == was.on_hands(friend) - wiped
      and now.on_shirt(friend) == min(was.on_shirt(friend) + wiped, shirt_capacity))
}

// Whoever slides down leaves the pole cleaner where they were, whatever state their shirt is in.
pub spec fn has_wiped_if_sliding(before: Team, after: Team, friend: Friend) -> Bool {
  height = before.tower.shoulders(friend)
  before.tower.place(friend) is not :descending(_) | :falling(_)
    or after.grease.on_pole(height) <= max(before.grease.on_pole(height) - 1, 0)
}

pub spec fn has_wiped_if_able(before: Team, after: Team, friend: Friend) -> Bool {
  not (is_rubbing_hard(before, friend) and can_soak_up(before, friend))
    or after.grease.bands.sum() < before.grease.bands.sum()
}

spec fn is_rubbing_hard(team: Team, friend: Friend) -> Bool {
  place = team.tower.place(friend)
  place is :descending(_) | :falling(_)
    or (place.is_holding_on() and team.climber(friend).order is :wipe)
}

spec fn can_soak_up(team: Team, friend: Friend) -> Bool {
  team.grease.on_pole(team.tower.shoulders(friend)) > 0
    and team.grease.on_shirt(friend) < shirt_capacity
}

// Rubs the pole from the chest up, to the fingertips for a wipe and otherwise as far as a hug. A
// soaked shirt stops all but a slide.
fn rub_pole(edit team: Team, friend: Friend, stroke: Stroke) {
  reach = if stroke is :wiping { friend.arm } else { hug_reach }
  shoulders = team.tower.shoulders(friend)
  lowest = max((shoulders - chest) / band_height, 0)
  highest = min((shoulders + reach) / band_height, team.grease.bands.size - 1)
  spec before = team.grease
  for band in lowest..highest + 1 {
    // Some has come off, or else there has been none to take.
    invariant team.grease.bands.sum() < before.bands.sum()
      or (team.grease.bands == before.bands
        and team.grease.on_shirt(friend) == before.on_shirt(friend)
        and (before.on_shirt(friend) == shirt_capacity
          or every done in lowest..band { before.bands[done] == 0 }))

    invariant if stroke is :sliding {
      every done in lowest..band { team.grease.bands[done] <= max(before.bands[done] - 1, 0) }
    }

    most = (team.grease.bands[band] * stroke.rate).ceil_div(1000)
    if stroke is :sliding {
      team.grease.scrape(band, friend, most)
    } else {
      team.grease.wipe(band, friend, most)
    }
  }
}
