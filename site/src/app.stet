// The whole page, which puts the other views together.
import icons { Icon }
import widgets/dialog
import widgets/tooltips
import ./choir { Choir }
import ./coach { Coach }
import ./contents { Contents }
import ./finale
import ./finale_dialog { FinaleDialog }
import ./heads { Head }
import ./help { Help }
import ./keys
import ./meeting_house { MeetingHouse }
import ./overview { Overview }
import ./rules_card { MarksKey, RulesCard }
import ./score { Score }
import ./saving
import ./session
import ./tune { Level }
import ./tune_heading { TuneHeading }
import ./wheel { Wheel }

with Choir = MeetingHouse {}

// Undo is soon forgotten, so a tune's ink is all rubbed out only once the player has agreed.
claim before session.start_over() { dialog.confirm returned true }

view Page() {
  <div class="book" on.keydown={keys.handle(event)}>
    <Masthead/>
    <main>
      <section class="leaf" aria-label="The tune">
        <TuneHeading/>
        <Score key={session.leaf.id}/>
        <Overview/>
        <MarksKey/>
      </section>
      <aside><Coach/><RulesCard/><Wheel/></aside>
    </main>
    if finale.is_open { <FinaleDialog/> }
    <dialog.ConfirmDialog/>
    <tooltips.Tooltips/>
  </div>
}

view Masthead() {
  var shows_contents = false
  var shows_help = false

  <header class="masthead">
    <h1>"Four Shapes, Seven Notes"</h1>
    <div
      class="scale"
      role="img"
      aria-label="A triangle is 1 or 4, an oval 2 or 5, a rectangle 3 or 6, and a diamond 7"
    >
      for degree in 1..=7 { <Head degree={degree}/> }
    </div>
    <div class="segmented" role="group" aria-label="Level">
      for level in Level.all {
        <button
          aria-pressed={session.leaf.id.level == level}
          on.click={
            if session.leaf.id.level != level { session.open(saving.book.value.bookmark(level)) }
          }
        >
          {level.title}
        </button>
      }
    </div>
    <button class="ghost" on.click={@shows_contents = true}>
      <Icon name={icons.book_open}/><span>"Tunebook"</span>
    </button>
    <button class="ghost" on.click={@shows_help = true}>
      <Icon name={icons.circle_question_mark}/><span>"How to play"</span>
    </button>
    if @shows_help { <Help on.close={@shows_help = false}/> }
    if @shows_contents { <Contents on.close={@shows_contents = false}/> }
  </header>
}
