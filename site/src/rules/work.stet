// One tick's work for the team: each friend in turn rubs grease about, and then tires or recovers.
import ./friends { Friend }
import ./grease { band_height, flows_on, full_coat }
import ./rubbing
import ./team { Team }
import ./tower { max_height }

// The most that any pole can start with. The limit rules out overflow.
pub const most_grease = max_height / band_height * full_coat

pub fn rub_and_tire(edit team: Team) {
  proved require team.has_worked_at_most(Int.max_value() - 1), team.grease.total <= most_grease
  claim never panics
  claim team.tower == old team.tower and flows_on(old team.grease, team.grease)
  claim every friend: Friend { has_worked_a_tick(old team, team, friend) }
  claim every friend: Friend { rubbing.has_wiped_if_sliding(old team, team, friend) }
  claim every friend: Friend { rubbing.has_wiped_if_able(old team, team, friend) }
  claim every friend: Friend { rubbing.has_wiped_hands_if_resting(old team, team, friend) }

  spec before = team
  for turn, friend in Friend.all {
    invariant team.tower == before.tower and flows_on(before.grease, team.grease)
    invariant every other: Friend {
      if Int(other) < turn {
        has_worked_a_tick(before, team, other)
      } else {
        team.climber(other) == before.climber(other)
      }
    }

    invariant every other: Friend {
      Int(other) >= turn or rubbing.has_wiped_if_sliding(before, team, other)
    }

    invariant every other: Friend {
      if Int(other) < turn {
        rubbing.has_wiped_hands_if_resting(before, team, other)
      } else {
        team.grease.on_hands(other) == before.grease.on_hands(other)
          and team.grease.on_shirt(other) == before.grease.on_shirt(other)
      }
    }

    // Some has come off, or else those who are still to rub find the pole as it was.
    invariant team.grease.bands.sum() < before.grease.bands.sum()
      or (team.grease.bands == before.grease.bands and every other: Friend {
        Int(other) >= turn or rubbing.has_wiped_if_able(before, team, other)
      })

    prove Int(friend) == turn
    prove team.climber(friend) == before.climber(friend)
    rubbing.rub(edit team, friend)
    (footing, load) = (team.footing(friend), team.load(friend))
    team.climber(friend).tire(friend, footing, load)
  }
}

// Someone who's falling neither tires nor recovers.
spec fn has_worked_a_tick(before: Team, after: Team, friend: Friend) -> Bool {
  (was, now) = (before.climber(friend), after.climber(friend))
  now.order == was.order
    and now.ticks == was.ticks + 1
    and now.has_arrived == was.has_arrived
    and (not before.is_falling(friend) or (now.legs == was.legs and now.arms == was.arms))
    and has_tired_if_hanging(before, after, friend)
}

pub spec fn has_tired_if_hanging(before: Team, after: Team, friend: Friend) -> Bool {
  not before.tower.is_hanging(friend)
    or after.climber(friend).arms <= max(before.climber(friend).arms - 1, 0)
}
