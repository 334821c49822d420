// The choir that page tests use. They read what it was asked to sing from `Choir.sing.calls`.
import ../choir { Choir }
import ../performance { Tone }
import ../square { Spot }

pub data SilentChoir {}

pub SilentChoir is Choir {
  fn sing(self, _tones: [Tone]) {}
  fn hush(self) {}
  fn stand_at(self, _spot: Spot) {}
}
