// How the page puts the round's facts into words.
import ./rules/friends { Friend }
import ./rules/poles { Pole }
import ./rules/records { Score, score_of }
import ./rules/round { Round }
import ./rules/team { Team }

pub fn clock(seconds: Int) -> Text { "{seconds / 60}:{(seconds % 60).zero_pad(2)}" }

pub fn rupiah(amount: Int) -> Text { "Rp {amount.with_commas()}" }

pub fn activity(round: Round, friend: Friend) -> Text {
  team = round.team
  match (team.tower.place(friend), team.climber(friend).order) {
    (:falling(_), _) => "falling!"
    (:sprawled, _) => "seeing stars"
    (:descending(_), _) | (_, :down) => "coming down"
    (_, :swap(tired)) => "off to help {tired.title}"
    (_, :anchor) => if team.footing(friend) is :anchor { "anchoring" } else { "off to anchor" }
    (:ground, :wipe) => "cleaning up"
    (_, :rest) if team.tower.is_hanging(friend) => "sliding back"
    (_, :brace) if team.tower.is_hanging(friend) => "hanging on"
    (_, :climb) => "climbing"
    (_, :brace) => "bracing"
    (_, :wipe) => "wiping"
    (_, :rest) => "resting"
    (_, :grab) => "grabbing"
  }
}

// The sums for a shared load are terser, so that they still fit on one line of a phone.
pub fn load_sum(team: Team, friend: Friend) -> Text {
  (name, load) = (friend.title, team.load(friend))
  if team.footing(friend) is :anchor and team.tower.base() is some(base) {
    legs = "{friend.legs}/{team.legs_with_anchors(base)}"
    return "{name}: {team.load_alone(base)} shared × {legs} by leg strength = {load} kg"
  }

  (above, carried) = (team.weight_above(friend), team.friction_above(friend))
  if above == 0 { return "Nobody is weighing on {name}." }
  if team.sharers().has(friend) {
    return "{name}: {above} above − {carried} pole − {team.load_alone(friend) - load} anchors = {load} kg"
  }

  "{name}'s load: {above} above − {carried} on the pole = {load} kg"
}

// Why someone is about to slip, or none if they aren't.
pub fn slip(team: Team, friend: Friend) -> Text? {
  name = friend.title
  match try team.slip(friend) {
    :legs => "{name}'s legs gave way under {team.load(friend)} kg. They could bear {team.strength(friend)}."
    :grip =>
      "{name} needed {team.grip_needed(friend)} kg of grip, and only had {team.grip(friend)}."
  }
}

// What the picture shows, for someone who can't see it.
pub fn scene(round: Round) -> Text {
  names = round.team.tower.stack.map(friend => friend.title)
  if names.is_empty() { return "A greased pole, with no tower at it" }
  tower = "A tower at a greased pole. From the ground up: {names.join(", ")}"
  anchors = Friend.all.filter(friend => round.team.footing(friend) is :anchor)
  if anchors.is_empty() { return tower }
  "{tower}. Anchoring the base: {anchors.map(friend => friend.title).join(" and ")}"
}

pub fn photo(round: Round) -> Text {
  titles = round.prizes.won().map(hung => hung.prize.title.lower_ascii())
  if titles.is_empty() { return "The team poses with empty hands" }
  "The team poses with its prizes: {titles.join(", ")}"
}

// How worried to be about a `demand` on a `limit`.
pub type Worry = safe | tight | critical

pub fn worry(demand: Int, limit: Int) -> Worry {
  if demand * 100 > limit * 87 {
    :critical
  } else if demand * 100 > limit * 68 {
    :tight
  } else {
    :safe
  }
}

pub fn pole(about: Pole) -> Text {
  meters = F64(about.height) / 100.0
  "{meters} m tall, {about.seconds / 60} minutes, {rupiah(about.prizes().rupiah_in_all())}"
}

pub fn score(best: Score) -> Text {
  if best.stars == 3 { "everything, in {clock(best.seconds)}" } else { rupiah(best.rupiah) }
}

pub fn verdict(round: Round) -> Str {
  match round.prizes.stars() {
    0 => "Nothing but grease"
    1 => "Something to take home"
    2 => "A fine haul"
    else => "Merdeka! The lot!"
  }
}

pub fn story(round: Round) -> Text {
  grams = round.team.grease.in_grams()
  wiped = (grams.shirts + grams.hands + grams.ground).with_commas()
  time = clock(score_of(round).seconds)
  "{time} of climbing, {round.falls.with_noun("tumble", "tumbles")}, and {wiped} g of grease off the pole."
}
