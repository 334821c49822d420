// The page's only way of making a sound. The tests put a silent choir in its place.
import ./performance { Tone }

pub port Choir {
  // Cuts off whatever was being sung, and begins these tones.
  sing(tones: [Tone])
  hush()
}
