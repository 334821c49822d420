// The printed rules, which are all that a deduction may use.
import ./clues { Rule }
import ./session
import ./shown_hint

pub view RulesCard() {
  <section class="rules" aria-labelledby="rules-title">
    <h2 id="rules-title">"The rules of harmony"</h2>
    <ol>
      for rule in Rule.all {
        <li
          class.broken={session.broken.any(clue => clue.demand == :rule(rule))}
          class.cited={shown_hint.clues.any(clue => clue.demand == :rule(rule))}
        >
          <strong>"{rule.title}. "</strong>
          {rule.wording}
        </li>
      }
    </ol>
  </section>
}

pub view MarksKey() {
  <dl class="marks-key" aria-label="The marks">
    <div><dt>"stay"</dt><dd>"the same pitch again"</dd></div>
    <div><dt>"step"</dt><dd>"to the next line or space"</dd></div>
    <div><dt>"leap"</dt><dd>"farther than a step"</dd></div>
    <div>
      <dt>"3rd"</dt><dd>"count up from the voice below, both ends included: 1·2·3 or 6·7·1"</dd>
    </div>
    <div><dt>"same"</dt><dd>"both voices on one number"</dd></div>
  </dl>
}
