import ./choir { Choir }
import ./performance { Tone }

pub data SilentChoir {}

pub SilentChoir is Choir {
  fn sing(self, _tones: [Tone]) {}
  fn hush(self) {}
}
