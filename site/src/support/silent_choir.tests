import ../choir { Choir }
import ../performance { Tone }
import ../square { Spot }

pub data SilentChoir {}

pub SilentChoir is Choir {
  fn sing(self, _tones: [Tone]) {}
  fn hush(self) {}
  fn stand_at(self, _spot: Spot) {}
}
