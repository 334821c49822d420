// Sets all 29,997 tunes, and checks that each is still the one that its number has always named.
// A link or a saved game holds only that number, so a tune that changed would spoil someone's work.
// test/every_tune.sh builds and runs this.
import codec
import parallel
import sha256
import /site/src/clues { Clue }
import /site/src/setter { Leaf, set_leaf }
import /site/src/tune { Level, TuneId, last_number }

// Each line has the fingerprint of a run of tunes, as they were first published.
const published: [u8] = embed "fingerprints.txt"

const tunes_in_run = 909

fn main() -> u8 {
  var found = List<Text>()
  for level in Level.all {
    for first in 1..=last_number by tunes_in_run {
      found.push(fingerprint(level, first, min(first + tunes_in_run - 1, last_number)))
    }
  }

  expected = published.utf8_lossy().lines().map(line => "{line}")
  if found == expected { return 0 }

  Log.line("These tunes aren't as they were published, which spoils links and saved work:")
  for line in found.filter(line => not expected.has(line)) { Console.print(line) }
  1
}

fn fingerprint(level: Level, first: Int, last: Int) -> Text {
  leaves = parallel.filled_by(tunes_in_run, offset => describe(set_leaf(TuneId {
    level,
    number: first + offset,
  })))

  digest = codec.hex(sha256.sha256(leaves.join("\n"))[..8])
  "{level.name} {first} to {last}: {digest}"
}

// All that a player can see or hear of a tune. The order of its marks isn't part of that.
fn describe(leaf: Leaf) -> Text {
  tune = leaf.tune
  lines = tune.lines.map(beats => "{beats}").join(".")
  song = leaf.puzzle.song.map(degree => "{degree}").join("")
  marks = leaf.puzzle.sheet.marks.map(describe_mark).sorted().join(", ")
  "{tune.name}; {tune.key.title}; {tune.time.name}; {lines}; {song}; {marks}"
}

fn describe_mark(mark: Clue) -> Text {
  demand = match mark.demand {
    :rule(rule) => "rule {rule.name}"
    :motion(motion) => "motion {motion.name}"
    :distance(distance) => "distance {distance}"
    :printed(degree) => "printed {degree}"
  }

  "{mark.first} {mark.second} {demand}"
}
