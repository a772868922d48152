// The best round on each pole, which is kept in the browser.
import json { Json }
import ./climber { ticks_a_second }
import ./poles { Pole }
import ./round { Round }

pub data Score { rupiah: Int, stars: Int, seconds: Int }
pub Score is Json

pub fn score_of(round: Round) -> Score {
  Score {
    rupiah: round.prizes.rupiah_won(),
    stars: round.prizes.stars(),
    seconds: round.ticks / ticks_a_second,
  }
}

// Speed only counts once the pole has been cleared, or giving up early would be a record.
pub fn Score.beats(self, other: Score?) -> Bool {
  best = other else return @rupiah > 0
  @rupiah > best.rupiah or (@rupiah == best.rupiah and @stars == 3 and @seconds < best.seconds)
}

pub data Records { by_pole: Map<Text, Score> = Map() }
pub Records is Json

pub fn Records.best(self, pole: Pole) -> Score? { @by_pole.get(pole.name) }

// Returns true if it's a new record.
pub fn Records.enter(edit self, pole: Pole, score: Score) -> Bool {
  // No pole's record is ever lost, or replaced by smaller winnings.
  claim every each: Pole {
    if old @best(each) is some(before) {
      @best(each) is some(after) and after.rupiah >= before.rupiah
    }
  }

  claim if result { @best(pole) == score } else { identical(self, old self) }
  claim every name, best in old @by_pole { name == pole.name or @by_pole.get(name) == best }

  // More winnings always count. The same winnings count only if they cleared the pole sooner.
  claim result == match old @best(pole) {
    none => score.rupiah > 0
    some(best) => score.rupiah > best.rupiah
      or (score.rupiah == best.rupiah and score.stars == 3 and score.seconds < best.seconds)
  }

  if not score.beats(@best(pole)) { return false }
  @by_pole[pole.name] = score
  true
}
