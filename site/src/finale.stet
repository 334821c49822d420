// The state of the singing that follows a win.
import ./choir { Choir }
import ./playback
import ./session
import ./sound
import ./square { Spot }

pub var is_open = false
pub var listener = Spot {}

// The pause lets the last note be seen and heard. Someone who has been playing in silence is left
// to start the choir for themselves.
pub action enter_soon() {
  restart if running

  await sleep(1200ms)
  if @is_open or not session.is_won { return }
  @is_open = true
  if sound.is_echoing { sing() }
}

pub fn enter() {
  @is_open = true
  sing()
}

pub fn sing() { playback.sing_in_full(session.leaf.tune, session.game.ink) }

pub fn leave() {
  enter_soon.stop()
  playback.stop()
  stand_at(Spot {})
  @is_open = false
}

pub fn stand_at(spot: Spot) {
  @listener = spot
  Choir.stand_at(spot)
}
