// The tune's name, and the buttons that act on the whole of it.
import icons { Icon }
import widgets/dialog
import ./playback
import ./saving
import ./session
import ./sound
import ./writing

pub view TuneHeading() {
  live id = session.leaf.id
  live tune = session.leaf.tune

  <header class="tune-heading">
    <hgroup>
      <h2>{@tune.name}</h2>
      <p>"{session.beats} beats in {@tune.key.title} major"</p>
    </hgroup>
    <Toolbar key={@id}/>
    <nav aria-label="Tunes">
      <Tool
        label="Previous tune"
        disabled={@id.turned(-1) is none}
        on.click={session.turn_page(-1)}
      >
        <Icon name={icons.chevron_left}/>
      </Tool>
      <span>"No. {@id.number}"</span>
      <Tool label="Next tune" disabled={@id.turned(1) is none} on.click={session.turn_page(1)}>
        <Icon name={icons.chevron_right}/>
      </Tool>
    </nav>
  </header>
}

// Each tune has its own, so that a question about one can't be answered for the next.
view Toolbar() {
  action ask_to_start_over() {
    skip if running

    is_agreed = await dialog.confirm(
      "Start {session.leaf.tune.name} over?",
      detail: "This rubs out every pitch that you've chosen. Undo brings them back, but only until you reload or leave the tune.",
      accept: "Rub them out",
      decline: "Keep them",
      is_destructive: true,
    )
    if is_agreed { session.start_over() }
  }

  <div class="toolbar">
    <button class="small sing" on.click={sound.toggle_singing()}>
      <Icon name={if playback.is_singing_tune { icons.circle_stop } else { icons.circle_play }}/>
      if playback.is_singing_tune {
        "Stop"
      } else if session.is_won {
        "Sing it"
      } else {
        "Sing it so far"
      }
    </button>
    <Tool label="Sound as I choose" aria-pressed={sound.is_echoing} on.click={saving.toggle_echo()}>
      <Icon name={if sound.is_echoing { icons.volume_2 } else { icons.volume_off }}/>
    </Tool>
    <button
      class="ghost small pencil"
      aria-pressed={writing.is_pencil_on}
      on.click={writing.toggle_pencil()}
    >
      <Icon name={icons.pencil}/><span>"Pencil"</span>
    </button>
    <Tool label="Undo" disabled={not session.can_undo} on.click={session.step_back()}>
      <Icon name={icons.undo_2}/>
    </Tool>
    <Tool label="Redo" disabled={not session.can_redo} on.click={session.step_forward()}>
      <Icon name={icons.redo_2}/>
    </Tool>
    <Tool label="Start over" disabled={not session.is_begun} on.click={ask_to_start_over()}>
      <Icon name={icons.eraser}/>
    </Tool>
  </div>
}

view Tool(label: Str, children: view(), ...button) {
  <button class="ghost icon small" aria-label={label} data-tip={label} ...>children()</button>
}
