// The six friends on the team, from the heaviest to the lightest.

pub const team_size = 6

// Weights and forces are whole kilograms, and lengths are whole centimeters, so that the rules add
// up exactly.
//
// `shoulders` is how far the shoulders are above the feet. `legs` is the load that a friend can
// bear when fresh, and `hug` is the weight that they can hold on a clean pole.
pub table Friend | title: Str | weight: Int | shoulders: Int | arm: Int | legs: Int | hug: Int {
  bambang        | "Bambang"  | 86          | 142            | 74       | 260       | 84
  butet          | "Butet"    | 76          | 134            | 70       | 235       | 82
  agus           | "Agus"     | 68          | 146            | 82       | 180       | 84
  wayan          | "Wayan"    | 60          | 136            | 72       | 145       | 90
  dewi           | "Dewi"     | 52          | 130            | 74       | 110       | 92
  ujang          | "Ujang"    | 44          | 120            | 66       | 70        | 92
}
