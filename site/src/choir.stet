// The page's only way of making a sound. The tests put a silent choir in its place.
import ./performance { Tone }
import ./square { Spot }

pub port Choir {
  // Cuts off whatever was being sung, and begins these tones.
  sing(tones: [Tone])
  hush()

  // Moves the listener, at once and for whatever is sung afterward.
  stand_at(spot: Spot)
}
