// One round of the game. Only an order, a tick or calling it a day can change it.
import ./climber { Order, ticks_a_second }
import ./friends { Friend }
import ./motion
import ./poles { Pole }
import ./prizes { Prizes }
import ./rubbing
import ./team { Team }

pub type Round {
  pub readonly pole: Pole,
  pub readonly team: Team,
  pub readonly prizes: Prizes,
  pub readonly ticks: Int = 0,
  pub readonly falls: Int = 0,
  is_called_off: Bool = false,
}

pub fn Round.new(pole: Pole) -> Round {
  Round { pole, team: Team(pole.grease()), prizes: pole.prizes() }
}

pub fn Round.seconds_left(self) -> Int { @pole.seconds - @ticks / ticks_a_second }

pub fn Round.is_over(self) -> Bool {
  @is_called_off or @seconds_left() <= 0 or @prizes.are_all_won()
}

pub fn Round.call_it_a_day(edit self) { @is_called_off = true }

pub fn Round.can_order(self, friend: Friend, order: Order) -> Bool {
  if @is_over() { return false }

  tower = @team.tower
  match @team.footing(friend) {
    :off => false
    :ground => match order {
      :climb | :wipe | :rest => true
      :swap(tired) => tower.place(tired) is :stacked(_)
      :brace | :grab | :down => false
    }
    :stack | :back | :hanging => match order {
      :climb => @has_room_to_climb(friend)
      :brace | :wipe | :rest | :down => true
      :grab | :swap(_) => false
    }
  }
}

fn Round.has_room_to_climb(self, friend: Friend) -> Bool {
  tower = @team.tower
  is_pinned = tower.place(friend) is :stacked(_) and tower.stack.last() != friend
  not is_pinned and tower.feet(friend) < motion.ceiling(friend, @pole.height)
}

// An order that can't be followed is ignored, and so is one that's being followed already.
pub fn Round.give(edit self, friend: Friend, order: Order) {
  // An order moves nobody, no grease and no prize until time passes.
  claim @team.tower == old @team.tower and @team.grease == old @team.grease
  claim @prizes == old @prizes

  if @can_order(friend, order) and @team.climber(friend).order != order {
    @team.climber(friend).begin(order)
  }
}

pub fn Round.tick(edit self) {
  // Someone starts to fall exactly when their strength or their grip is exceeded.
  claim every friend: Friend {
    if not old @is_over() and not old @team.is_falling(friend) {
      @team.is_falling(friend)
        == old (@team.load(friend) > @team.strength(friend)
          or @team.grip_needed(friend) > @team.grip(friend))
    }
  }

  // The grease that's on the pole, shirts, hands and ground still adds up to what there was.
  claim @team.grease.total == old @team.grease.total
  claim if old @is_over() { self == old self }

  if @is_over() { return }

  slipping = Friend.all.filter(friend => @team.slip(friend) is not none)
  work(edit @team)
  motion.move_team(edit @team, slipping, @pole.height)
  @falls += slipping.size
  @ticks += 1
}

fn work(edit team: Team) {
  claim team.tower == old team.tower and team.grease.total == old team.grease.total

  for friend in Friend.all {
    rubbing.rub(edit team, friend)
    (footing, load) = (team.footing(friend), team.load(friend))
    team.climber(friend).tire(friend, footing, load)
  }
}
