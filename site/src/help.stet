// How to play, with a worked example.
import widgets/dialog
import widgets/shortcuts
import ./heads { Head }
import ./keys
import ./scale { Shape }

pub view Help(on.close) {
  <dialog.Dialog class="help" aria-label="How to play" on.close={on.close()}>
    <h2 tabindex="-1" autofocus>"How to play"</h2>
    <p>
      "Four-shape singers have seven notes, but only four shapes to print them in. This song has kept its shapes and lost most of its pitches."
    </p>
    <ul class="shapes">
      for shape in Shape.all {
        <li>
          <span>
            for degree in shape.readings() { <Head degree={degree}/> }
          </span>
          "{shape.name}, sung “{shape.syllable}”"
        </li>
      }
    </ul>
    <p>
      "Just one choice of pitches keeps the four rules and every yellow mark, and you can reason your way to it. You need no ear and no taste. Press a pitch to choose it, and press it again to rub it out."
    </p>
    <p>
      "Say that the tenor sings 3, and the alto has an oval on the same beat. An oval is 2 or 5, but 2 is next to 3 and would clash. So the alto sings 5."
    </p>
    <p>
      "A distance mark joins two staves. Count up from the lower voice's number, including both ends, and go on from 7 to 1. So from 5 up to 1 is 5·6·7·1, a 4th."
    </p>
    <p>
      "Steps and leaps go by height on the staff. Each voice has its own range, so a higher number isn't always a higher note."
    </p>
    <p>
      "In a lesson or a hymn, some one clue always settles another note. In an anthem, you'll sometimes have to suppose a pitch, and see what it breaks."
    </p>
    <h3>"The pencil"</h3>
    <p>
      "Turn on Pencil to try pitches without touching your ink. A penciled pitch bears a “?” if you've only supposed it. It has none if it follows from your ink and your earlier pencil, by some one rule or mark."
    </p>
    <p>
      "Say that the tenor has an oval, and the alto a rectangle on the same beat. Pencil the tenor's 2, which gets a “?”. The alto's 3 would clash with it, so pencil 6, which follows. If the 6 turns red, your 2 was wrong, and “Ink that” writes the tenor's 5."
    </p>
    <p>
      "You can leave a trial standing and start another. Your latest trial is the last “?” that you wrote, with all the pencil after it. If it turns red, the card tells you that note's pitch, unless the red depends on an earlier “?”, which may be the wrong one. “Ink that” rubs out only the latest trial."
    </p>
    <p>
      "Only ink wins. “Ink the pencil” keeps all that you've penciled, and “Rub out the pencil” removes it."
    </p>
    <h3>"Keys"</h3>
    <p>"In the score, the arrows move between notes, and 1 to 6 write a pitch."</p>
    <shortcuts.Sheet commands={keys.commands}/>
    <footer><button class="primary" on.click={on.close()}>"Back to the tune"</button></footer>
  </dialog.Dialog>
}
