// Keeps the tunebook in the browser, where every tab shares it.
import storage
import ./game { Game }
import ./session
import ./tune { TuneId }
import ./tunebook { Tunebook }

// The page's first version kept the tunebook here, and this stands in until the next save.
live first_book = storage.slot("tunebook", Tunebook {}, on.outside_change: session.catch_up())

// Only this area outlasts a browser that's killed.
pub live book =
  storage.slot("tunebook", @first_book.value, area: :unsent, on.outside_change: session.catch_up())

// This replaces all that's saved of the tune, and leaves the other tunes as they're now saved.
pub fn record(id: TuneId, game: Game) { @book.change(it => it.record(id, game)) }

pub fn toggle_echo() { @book.change(it => it.is_echoing = not it.is_echoing) }

// Another tab's save is heard of a moment after it's made. This doesn't wait for that.
pub fn read_again() { @book.read_again() }
