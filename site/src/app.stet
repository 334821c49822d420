import icons { Icon }
import widgets/tooltips
import ./choir { Choir }
import ./coach { Coach }
import ./contents { Contents }
import ./finale
import ./finale_dialog { FinaleDialog }
import ./heads { Head }
import ./meeting_house { MeetingHouse }
import ./playback
import ./rules_card { MarksKey, RulesCard }
import ./score { Score }
import ./session
import ./tune { Level }

with Choir = MeetingHouse {}

view Page() {
  <div class="book">
    <Masthead/>
    <main>
      <section class="leaf" aria-label="The tune">
        <TuneHeading/>
        <Score key={session.leaf.id}/>
        <MarksKey/>
      </section>
      <aside><Coach/><RulesCard/></aside>
    </main>
    if finale.is_open { <FinaleDialog/> }
    <tooltips.Tooltips/>
  </div>
}

view Masthead() {
  var shows_contents = false

  <header class="masthead">
    <h1>"Four Shapes, Seven Notes"</h1>
    <div
      class="scale"
      role="img"
      aria-label="A triangle is 1 or 4, an oval 2 or 5, a rectangle 3 or 6, and a diamond 7"
    >
      for degree in 1..=7 { <Head degree={degree}/> }
    </div>
    <div class="segmented" role="group" aria-label="Level">
      for level in Level.all {
        <button
          aria-pressed={session.leaf.id.level == level}
          on.click={
            if session.leaf.id.level != level { session.open(session.book.value.bookmark(level)) }
          }
        >
          {level.title}
        </button>
      }
    </div>
    <button on.click={@shows_contents = true}><Icon name={icons.book_open}/>"Tunebook"</button>
    if @shows_contents { <Contents on.close={@shows_contents = false}/> }
  </header>
}

view TuneHeading() {
  live id = session.leaf.id
  live tune = session.leaf.tune

  <header class="tune-heading">
    <hgroup>
      <h2>{@tune.name}</h2>
      <p>"{@id.level.meter} {@tune.key.title} major, {@tune.time.name} time"</p>
    </hgroup>
    <Toolbar/>
    <nav aria-label="Tunes">
      <TurnButton label="Previous tune" by={-1}><Icon name={icons.chevron_left}/></TurnButton>
      <span>"No. {@id.number}"</span>
      <TurnButton label="Next tune" by={1}><Icon name={icons.chevron_right}/></TurnButton>
    </nav>
  </header>
}

view Toolbar() {
  <div class="toolbar">
    <button class="small" on.click={session.toggle_singing()}>
      if playback.is_singing_tune {
        <Icon name={icons.circle_stop}/>"Stop"
      } else {
        <Icon name={icons.circle_play}/>if session.is_won { "Sing it" } else { "Sing it so far" }
      }
    </button>
    <button
      class="ghost icon"
      aria-label="Sound as I choose"
      data-tip="Sound as I choose"
      aria-pressed={session.is_echoing}
      on.click={session.toggle_echo()}
    >
      <Icon name={if session.is_echoing { icons.volume_2 } else { icons.volume_off }}/>
    </button>
  </div>
}

view TurnButton(label: Str, by: Int, children: view()) {
  <button
    class="ghost icon"
    aria-label={label}
    disabled={session.leaf.id.turned(by) is none}
    on.click={session.turn_page(by)}
  >
    children()
  </button>
}
