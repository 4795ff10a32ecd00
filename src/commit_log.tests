import ./history { NewSite, WireEdit }

fn first() -> Commit {
  Commit {
    version: 1,
    crew: "ann",
    snapshot: 0,
    sites: [NewSite { name: "T", kind: :transformer(none) }, NewSite { name: "H", kind: :home(4) }],
    wires: [WireEdit { a: "H", b: "T", capacity: 5 }],
  }
}

fn second() -> Commit {
  Commit { version: 2, crew: "bob", snapshot: 1, wires: [WireEdit { a: "H", b: "T" }] }
}

test "a line from before sites could change reads back, and is written the same" {
  line = sealed(
    `{"version":1,"crew":"ann","snapshot":0,"sites":[{"name":"T","kind":"transformer"},`
      + `{"name":"H","kind":{"home":4}}],"wires":[{"a":"H","b":"T","capacity":5}]}`
  )
  expect scan(line).commits == [first()] and line_for(first()) == line
}

test "any commits read back" (commits: List<Commit>) {
  log = commits.map(commit => line_for(commit)).join("")
  expect scan(log) == Scan { commits, size: log.size }
}

test "a commit that was cut short anywhere is left out" {
  whole = line_for(first())
  torn = line_for(second())
  for size in 0..torn.size {
    expect scan(whole + torn[..size]) == Scan { commits: [first()], size: whole.size }
  }
}

test "a changed byte before the last commit is damage" {
  log = line_for(first()) + line_for(second())
  for at in 0..line_for(first()).size - 1 {
    var bytes = copy log.bytes
    bytes[at] ^= 1
    expect scan(bytes) fails DamagedLine { whole_commits: 0 }
  }
}

test "a whole line that isn't a commit is damage" {
  expect scan(line_for(first()) + sealed("[]")) fails DamagedLine { whole_commits: 1 }
}

test "a mark reads back, unless it's torn" (version: Version) {
  mark = mark_for(version)
  expect read_mark(mark) == version and mark.size == mark_for(0).size
  for size in 0..mark.size { expect read_mark(mark[..size]) is none }
}
