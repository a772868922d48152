// The three poles to choose from.
import ./grease { Grease, Milligrams, band_height, full_coat }
import ./prizes { Hung, Prize, Prizes }

// `coat` is how thickly the pole is greased at its foot, in percent. It's thicker higher up.
pub table Pole | title: Str         | height: Int | coat: Int | seconds: Int {
  lane         | "Back Lane"        | 600         | 60        | 180
  square       | "Village Square"   | 780         | 75        | 240
  final        | "Independence Cup" | 900         | 90        | 300
}

pub fn Pole.grease(self) -> Grease {
  count = @height / band_height
  Grease(List.filled_by(count, band => coat_of(@coat + (100 - @coat) * band / (count - 1))))
}

fn coat_of(percent: Int) -> Milligrams { full_coat * percent / 100 }

pub fn Pole.prizes(self) -> Prizes {
  Prizes(match self {
    :lane => [
      @hang(:crackers, 66, 190),
      @hang(:sandals, -76, 150),
      @hang(:kettle, 70, 125),
      @hang(:cooker, -76, 70),
      @hang(:fan, 80, 58),
      @hang(:flag, 0, -40),
    ]
    :square => [
      @hang(:crackers, -76, 215),
      @hang(:noodles, 62, 190),
      @hang(:kettle, -78, 145),
      @hang(:cooker, -78, 68),
      @hang(:bicycle, 102, 80),
      @hang(:flag, 0, -40),
    ]
    :final => [
      @hang(:sandals, 64, 245),
      @hang(:noodles, -78, 215),
      @hang(:fan, 66, 175),
      @hang(:cooker, -74, 128),
      @hang(:tv, -86, 62),
      @hang(:bicycle, 102, 76),
      @hang(:flag, 0, -40),
    ]
  })
}

fn Pole.hang(self, prize: Prize, out: Int, below_top: Int) -> Hung {
  Hung { prize, out, height: @height - below_top }
}
