import random

fn with_every_level(record: Record) -> Progress {
  Progress {
    records: Map.of(
      Level.all,
      level => (Text(level.name), Record { ..record, tries: u32(level.number()) }),
    ),
  }
}

fn reread(text: Str) -> Progress { Progress.from_saved(text) else Progress() }

test "a whole save reads back as it was, however it's spaced" (record: Record) {
  progress = with_every_level(record)
  expect reread(json.encode(progress)) == progress
  expect reread(json.pretty(json.encode(progress)).replace(":", " :\t")) == progress
}

const debris: List<Text> = [
  "",
  "0",
  "-",
  "null",
  `{`,
  `}`,
  `}}`,
  `}},"x":{`,
  `[`,
  `]`,
  `"`,
  `\`,
  ",",
  ":",
  "é",
]

test "whatever happens to one level's record, the others read back as they were" (
  record: Record,
  victim: Level,
  noise: Text,
  seed: u64,
) {
  var dice = random.new(seed)
  progress = with_every_level(record)
  entry = "\"{victim.name}\":{json.encode(progress.record_of(victim))}"
  for patch in debris + [noise] {
    from = dice.below(entry.size)
    for to in [from, from + 1, from + dice.below(entry.size - from), entry.size] {
      after = reread(json.encode(progress).replace(entry, "{entry[..from]}{patch}{entry[to..]}"))
      for level in Level.all {
        expect level == victim or after.record_of(level) == progress.record_of(level)
      }
    }
  }
}

test "a record that takes another level's name doesn't cost that level its stars" {
  (victim, other) = each((Level.first_hiccup, Level.needle), (Level.needle, Level.first_hiccup))
  var progress = with_every_level(Record { stars: 3, tries: 1, volley: opening_for(victim) })
  progress.records[victim.name].stars = 1
  after = reread(json.encode(progress).replace(victim.name, other.name))
  expect after.record_of(other) == progress.record_of(other) and after.record_of(victim).stars == 0
}
