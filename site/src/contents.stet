// The list of tunes that the player has begun or recovered.
import widgets/dialog
import ./saving
import ./session
import ./tunebook { Entry }

pub view Contents(on.close) {
  live entries = saving.book.value.entries.reversed()

  <dialog.Dialog aria-label="Your tunebook" on.close={on.close()}>
    <h2>"Your tunebook"</h2>
    if @entries.is_empty() {
      <p>"Each tune that you begin is kept here, in this browser."</p>
    } else {
      <p>
        "You've recovered {@entries.count(entry => entry.is_recovered).with_noun("tune", "tunes")}."
      </p>
    }
    <ul class="list">
      for entry in @entries {
        <li>
          <div>
            <button
              class="link"
              on.click={
                session.open(entry.id)
                on.close()
              }
            >
              {entry.id.name()}
            </button>
            <small>"{entry.id.level.title} No. {entry.id.number}"</small>
          </div>
          <span class="badge" class.success={entry.is_recovered}>{progress(entry)}</span>
        </li>
      }
    </ul>
    <footer><button on.click={on.close()}>"Close"</button></footer>
  </dialog.Dialog>
}

fn progress(entry: Entry) -> Text {
  left = entry.saved_game().notes_left()
  if entry.is_recovered and left == 0 and not entry.is_replay { return "Recovered" }
  unfinished: Text = if left == 0 { "Has a mistake" } else { "{left} to go" }
  if entry.is_recovered { "Recovered · {unfinished}" } else { unfinished }
}
