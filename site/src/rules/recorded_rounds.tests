// Twelve whole rounds, each played by a script and boiled down to one number. They catch a change
// that nobody meant to make, in how friends move, tire, slip, wipe and win prizes, or in which
// orders are offered and striped. They don't cover anchors, the tips, or which helper Swap sends.
//
// The numbers say only that nothing has changed, and not that it's right. Record them afresh when a
// rule or an amount is changed on purpose, by copying them from the failed test, and name the rule
// in the commit. If a change wasn't meant to alter a round, leave them, and find what it broke. Any
// change to the script alters them too, so make that in a commit of its own.
import random
import ./commands { Command, call_for, is_free, preferred }
import ./climber { Order }
import ./friends { Friend }
import ./helpers { build_by }
import ./poles { Pole }
import ./round { Round }

// Whether the script lets anyone rest in the stack. A change to only what such a rest does, such as
// wiping the hands, should leave the numbers for `forbidden` as they are.
type StackRests = allowed | forbidden

// Each list has a number for each pole.
test "scripted rounds go as recorded" {
  expect fingerprints(1, :allowed) == [77_949_025, 378_758_515, 751_670_168]
  expect fingerprints(2, :allowed) == [585_367_679, 244_697_869, 126_921_206]
}

test "scripted rounds in which nobody rests in the stack go as recorded" {
  expect fingerprints(1, :forbidden) == [579_363_840, 785_684_636, 962_852_856]
  expect fingerprints(2, :forbidden) == [764_770_238, 137_084_995, 238_105_595]
}

fn fingerprints(seed: u64, rests: StackRests) -> List<Int> {
  Pole.all.map(pole => fingerprint(pole, seed, rests))
}

// The script presses every button but Anchor. They're listed, so that adding a button to the game
// doesn't change which ones the dice pick.
const buttons: List<Command> = [:climb, :brace, :wipe, :rest, :grab, :swap, :down]

// The script stacks three friends whenever there's no tower, and otherwise presses at random.
fn fingerprint(pole: Pole, seed: u64, rests: StackRests) -> Int {
  var round = Round(pole), dice = random.new(seed), digest = 0
  while not round.is_over() {
    if round.team.tower.stack.is_empty() {
      build_by(edit round, [:bambang, :butet, :wayan], (edit it) => scripted_tick(edit it, rests))
    }

    (friend, button) = (Friend.all[dice.below(Friend.all.size)], buttons[dice.below(buttons.size)])
    if scripted_call(round, friend, button) is some((who, order)) { round.give(who, order) }
    for _ in 0..=dice.below(20) { scripted_tick(edit round, rests) }
    for figure in figures(round) { digest = (digest * 31 + figure) % 1_000_000_007 }
  }

  digest
}

// The order that a button gives, except that the script picks a tired friend's helper for itself.
// It picks among all who are free, and so may send one whom the game would pass over as unsafe.
fn scripted_call(round: Round, friend: Friend, button: Command) -> (Friend, Order)? {
  (who, order) = try call_for(round, friend, button)
  if who == friend { return (who, order) }
  free = Friend.all.filter(other => is_free(round.team, other))
  (try preferred(round.team, free, friend), order)
}

// Someone can also come to rest in the stack by sliding back into it, so every tick is watched.
fn scripted_tick(edit round: Round, rests: StackRests) {
  for friend in copy round.team.tower.stack {
    if rests is :forbidden and round.team.climber(friend).order is :rest {
      round.give(friend, :brace)
    }
  }

  round.tick()
}

// What goes into the number after each press: the round's totals, how each friend stands, and for
// each button that can be pressed, whom it would send and whether that's striped.
fn figures(round: Round) -> List<Int> {
  team = round.team
  var all: List<Int> = [round.falls, round.prizes.rupiah_won(), team.grease.bands.sum()]
  for friend in Friend.all {
    all.extend([team.tower.feet(friend), team.climber(friend).legs, team.climber(friend).arms])
    all.extend([team.load(friend), team.strength(friend), team.grip(friend)])
    all.extend([team.grip_needed(friend), team.grease.on_shirt(friend)])
    for button in buttons {
      (who, order) = scripted_call(round, friend, button) else continue
      all.extend([Int(button), Int(who), if round.is_reckless(who, order) { 1 } else { 0 }])
    }
  }

  all
}
