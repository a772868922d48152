// How the tower would stand once a helper was in a tired friend's place. Whether it could bear the
// helper on the way there is another question, which way_up.stet answers.
import ./friends { Friend }
import ./team { Team }

// Whoever uses no more of their strength than this has some to spare.
const comfortable_percent = 80

// Whether the helper's legs would give way, or those of anyone who shares the base's load. Such a
// swap is striped.
pub fn would_legs_give_way(team: Team, helper: Friend, tired: Friend) -> Bool {
  after = swapped(team, helper, tired)
  is_a_share_too_much(after)
    or (not after.sharers().has(helper) and team.load_alone(tired) > after.strength(helper))
}

// The same, of only those who share the base's load. With no anchors, nobody does.
pub fn would_a_share_be_too_much(team: Team, helper: Friend, tired: Friend) -> Bool {
  is_a_share_too_much(swapped(team, helper, tired))
}

// Whether the helper would be comfortable, and so would any anchors who shared the load with them.
// It goes by their strength as they stand now, before the helper has braced.
pub fn would_have_strength_to_spare(team: Team, helper: Friend, tired: Friend) -> Bool {
  after = swapped(team, helper, tired)
  sharers = after.sharers()
  if not sharers.has(helper) { return is_comfortable(team, helper, team.load_alone(tired)) }
  sharers.all(sharer => is_comfortable(team, sharer, after.load(sharer)))
}

// The team with the helper braced in the tired friend's place.
fn swapped(team: Team, helper: Friend, tired: Friend) -> Team {
  // Only someone who's clinging can be swapped in. Any height will do, since the swap moves them.
  var after = copy team
  after.tower.move(helper, :clinging(0))
  if after.tower.place(tired) is not :stacked(_) { return team }

  after.tower.swap(helper, tired)
  after.climber(helper).begin(:brace)

  // Anyone who's on the way to anchor has a head start on the helper, and so will have arrived.
  for friend in Friend.all {
    if after.is_told_to_anchor(friend) { after.climber(friend).has_arrived = true }
  }

  after
}

fn is_a_share_too_much(team: Team) -> Bool {
  team.sharers().any(friend => team.slip(friend) is :legs)
}

fn is_comfortable(team: Team, friend: Friend, load: Int) -> Bool {
  load * 100 <= team.strength(friend) * comfortable_percent
}
