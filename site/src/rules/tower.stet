// Where everyone is: on the ground, stacked on one another's shoulders, or somewhere on the pole.
import ./friends { Friend, team_size }

// In centimeters, with room for the tallest pole and its flag. The limit rules out overflow.
pub const max_height = 1000
pub type Height = Int where 0 <= it <= max_height
pub type ShoulderHeight = Int where 0 <= it <= max_height + 200

// Someone who's clinging is on the tower's back if their feet are below its top, and is hanging
// from the pole alone if they're above it. Descending is on purpose, and falling isn't.
pub type Place =
  | ground
  | stacked(level: Int)
  | clinging(feet: Height)
  | descending(feet: Height)
  | falling(feet: Height)
  | sprawled

pub fn Place.is_holding_on(self) -> Bool { self is :stacked(_) | :clinging(_) }

pub type Tower {
  // From the ground up.
  pub readonly stack: List<Friend> = [],
  places: [Place; team_size] = [Place.ground; team_size],
}
  // The stack and the places agree, so the stack has no gaps and nobody is in it twice.
  claim every level, friend in @stack { @places[Int(friend)] == :stacked(level) }
  claim every friend: Friend {
    if @places[Int(friend)] is :stacked(level) {
      0 <= level < @stack.size and @stack[level] == friend
    }
  }
  claim @stack.size <= team_size

pub fn Tower.new() -> Tower { Tower {} }

pub fn Tower.place(self, friend: Friend) -> Place { @places[Int(friend)] }

pub fn Tower.base(self) -> Friend? { @stack.first() }

// The height of the highest shoulders in the stack, where the next friend will stand.
pub fn Tower.top(self) -> Int { height_of(@stack) }

fn height_of(stack: [Friend]) -> Int { stack.sum(friend => friend.shoulders) }

pub fn Tower.feet(self, friend: Friend) -> Height {
  claim never panics

  match @place(friend) {
    :ground | :sprawled => 0
    :stacked(level) => height_of(@stack[..level])
    :clinging(feet) | :descending(feet) | :falling(feet) => feet
  }
}

pub fn Tower.shoulders(self, friend: Friend) -> ShoulderHeight { @feet(friend) + friend.shoulders }

pub fn Tower.is_hanging(self, friend: Friend) -> Bool {
  @place(friend) is :clinging(feet) and feet > @top()
}

// Stands someone who was clinging on the top of the stack.
pub fn Tower.join(edit self, friend: Friend) {
  require @place(friend) is :clinging(_)
  proved require @feet(friend) == @top()
  claim @stack == old @stack + [friend]
  claim every other: Friend { other == friend or @place(other) == old @place(other) }
  claim every other: Friend { @feet(other) == old @feet(other) }

  proof has_a_free_level(self, friend)
  @places[Int(friend)] = :stacked(@stack.size)
  @stack.push(friend)
}

// Puts someone anywhere but in the stack. Whoever stood above them is left clinging to the pole.
pub fn Tower.move(edit self, friend: Friend, to: Place) {
  require to is not :stacked(_)
  claim @place(friend) == to and @stack.size <= old @stack.size
  claim old @place(friend) is :stacked(_)
    or (@stack == old @stack
      and every other: Friend { other == friend or @place(other) == old @place(other) })
  claim every other: Friend { other == friend or @feet(other) == old @feet(other) }
  claim every other: Friend {
    other == friend
      or @place(other) == old @place(other)
      or (old @place(other) is :stacked(_) and @place(other) == :clinging(old @feet(other)))
  }

  if @place(friend) is :stacked(level) {
    for above in level..@stack.size {
      @places[Int(@stack[above])] = :clinging(height_of(@stack[..above]))
    }

    @stack.truncate(level)
  }

  @places[Int(friend)] = to
}

// Someone who was clinging takes another's place in the stack, and the other starts down.
pub fn Tower.swap(edit self, fresh: Friend, tired: Friend) {
  require @place(fresh) is :clinging(_) and @place(tired) is :stacked(_)
  claim @place(fresh) == old @place(tired) and @place(tired) == :descending(old @feet(tired))
  claim @stack.size == old @stack.size
  claim every other: Friend {
    other == fresh or other == tired or @place(other) == old @place(other)
  }

  :stacked(level) = @place(tired) else never
  feet = @feet(tired)
  @places[Int(tired)] = :descending(feet)
  @places[Int(fresh)] = :stacked(level)
  @stack[level] = fresh
}

pub proof fn has_a_free_level(tower: Tower, friend: Friend) {
  require tower.place(friend) is not :stacked(_)
  claim tower.stack.size < team_size

  proof pigeonhole_in_range(tower.stack + [friend], other => Int(other), 0, team_size)
}

// Nobody in the stack stands on air.
pub proof fn stands_on_shoulders(tower: Tower) {
  claim every level, friend in tower.stack {
    tower.feet(friend) == if level == 0 { 0 } else { tower.shoulders(tower.stack[level - 1]) }
  }
}
