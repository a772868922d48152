// What happened in a tick, for the page to announce. It's found by comparing, so the rules needn't
// know about it.
import ./friends { Friend }
import ./prizes { Prize }
import ./round { Round }

pub type Event = slipped(Friend) | landed(Friend) | stood(Friend, level: Int) | took(Friend, Prize)

pub fn between(before: Round, after: Round) -> List<Event> {
  var events = Friend.all.filter_map(friend => change_of_place(before, after, friend))
  for i, hung in after.prizes.all {
    if hung.taker is some(friend) and before.prizes.all[i].taker is none {
      events.push(:took(friend, hung.prize))
    }
  }

  events
}

fn change_of_place(before: Round, after: Round, friend: Friend) -> Event? {
  match (before.team.tower.place(friend), after.team.tower.place(friend)) {
    (:falling(_), :sprawled) => :landed(friend)
    (:ground | :stacked(_) | :clinging(_), :falling(_)) => :slipped(friend)
    (:clinging(_), :stacked(level)) => :stood(friend, level)
    else => none
  }
}
