import ./clues { Rule }

view Page() {
  <main class="flow narrow">
    <h1>"Four Shapes, Seven Notes"</h1>
    <ul>
      for rule in Rule.all { <li>{rule.wording}</li> }
    </ul>
  </main>
}
