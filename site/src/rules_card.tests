import test_tabs { BrowserTab, css, open_tab }
import ./choir { Choir }
import ./clues { Clue, Demand }
import ./harmony { rule_clues }
import ./support/reading { blanks, distance_said, number_in, places_between }
import ./support/silent_choir { SilentChoir }

with test_tabs, Choir = SilentChoir {}

// The tests take each figure from the page, so the words and the deductions can't part company.
fn read(tab: BrowserTab, selector: Str, pattern: Str) -> List<Text> {
  tab.texts(css(selector)).filter_map(text => blanks(text, pattern)).first()
    else panic("the page no longer says “{pattern}”")
}

// Tries every two notes of a three-beat song, on every two numbers. The first note is the earlier
// or the higher, and a note may be paired with itself.
fn expect_rule(title: Str, forbids: fn(Int, Int, Int, Int) -> Bool) {
  clues = rule_clues(12).filter(clue => clue.demand is :rule(rule) and rule.title == title)
  for second in 0..12 {
    for first in 0..=second {
      between = clues.filter(clue => clue.first == first and clue.second == second)
      for a in 1..=7 {
        for b in 1..=7 {
          if first == second and a != b { continue }
          expect between.any(clue => not clue.allows(a, b)) == forbids(first, second, a, b)
        }
      }
    }
  }
}

fn is_chord(first: Int, second: Int) -> Bool { first != second and first / 4 == second / 4 }

test "the page prints each rule that deductions use" {
  expect open_tab("/").texts(css(".rules strong"))
    == ["No clashes.", "Firm bass.", "Short leaps.", "Come home."]
  expect Set.of(rule_clues(12).map(clue => clue.demand)).size == 4
}

test "“No clashes” forbids just what it says" {
  pattern =
    "No clashes. Two voices never sing neighboring numbers on one beat. _ and _ are neighbors too."
  ends = read(open_tab("/"), ".rules li", pattern).map(number_in).sorted()
  expect_rule("No clashes", (first, second, a, b) => {
    is_chord(first, second) and ((a - b).abs() == 1 or ends == [min(a, b), max(a, b)])
  })
}

test "“Firm bass” forbids just what it says, and its examples are right" {
  pattern =
    "Firm bass. No voice sings a _ above the bass, such as a _ over its _, or a _ over its _."
  found = read(open_tab("/"), ".rules li", pattern)
  expect_rule("Firm bass", (first, second, a, b) => {
    is_chord(first, second) and second % 4 == 3 and distance_said(a, b) == found[0]
  })

  for example in found[1..].map(number_in).chunks(2) {
    expect distance_said(example[0], example[1]) == found[0]
  }
}

test "“Short leaps” forbids just what it says" {
  pattern = "Short leaps. A voice moves at most _ places at a time, counting lines and spaces."
  word = read(open_tab("/"), ".rules li", pattern)[0]
  most = ["no", "one", "two", "three", "four", "five", "six"].find_where(each => each == word)
    else panic("“{word}” isn't a number of places")
  expect_rule("Short leaps", (first, second, a, b) => {
    second == first + 4 and places_between(first, a, b) > most
  })
}

test "“Come home” forbids just what it says" {
  home = read(open_tab("/"), ".rules li", "Come home. The bass ends the song on _.")[0]
  expect_rule("Come home", (first, second, a, _) => first == 11 and second == 11 and "{a}" != home)
}

// marks.stet proves that the clues mean this.
test "the key to the marks says what they mean" {
  tab = open_tab("/")
  expect tab.texts(css(".marks-key dt")) == ["stay", "step", "leap", "3rd", "same"]
  expect tab.texts(css(".marks-key dd")) == [
    "the same pitch again",
    "to the next line or space",
    "farther than a step",
    "count up from the voice below, both ends included: 1·2·3 or 6·7·1",
    "both voices on one number",
  ]
}

test "the help's examples are true" {
  tab = open_tab("/")
  tab.click("How to play")
  clash = "Say that the tenor sings _, and the alto has an oval on the same beat. An oval is 2 or 5, but _ is next to _ and would clash. So the alto sings _."
  [tenor, wrong, named, right] =
    read(tab, ".help p", clash).map(number_in) else panic("there are four")
  no_clash = Clue { first: 1, second: 2, demand: :rule(:no_clash) }
  expect named == tenor and [wrong, right].sorted() == [2, 5]
  expect not no_clash.allows(wrong, tenor) and no_clash.allows(right, tenor)

  count = "A distance mark joins two staves. Count up from the lower voice's number, including both ends, and go on from 7 to 1. So from _ up to _ is _, a _."
  [lower, upper, run, label] = read(tab, ".help p", count) else panic("there are four")
  expect distance_said(number_in(upper), number_in(lower)) == label
  fits = Clue { first: 1, second: 2, demand: :distance(run.split_text("·").list().size) }
  expect fits.allows(number_in(upper), number_in(lower))
}
