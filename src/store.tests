import sim
import system { FakeDisk }
import ./history { Commit, NewSite }

with Fs, Disk, FileInfo, FileControl = FakeDisk.new()

const log_file = "map/commits.log"
const mark_file = "map/synced"

fn add_pole(edit store: Store, name: Str) -> Outcome {
  var transaction = store.begin("ann")
  transaction.add_site(store.engine.history, name, :pole)
  store.commit(transaction)
}

fn with_two_poles() -> Store {
  create("map")
  var store = read("map")
  expect add_pole(edit store, "P1") is :committed(1, _)
  expect add_pole(edit store, "P2") is :committed(2, _)
  store
}

fn stored_sites() -> List<Text> { read("map").engine.history.sites.map(site => copy site.name) }

test "commits survive a power cut" {
  _ = with_two_poles()
  Disk.restart(each(0..10))
  expect stored_sites() == ["P1", "P2"]
}

// Leaves the log as a run does that's killed between writing a commit and syncing it.
fn add_unsynced_pole(name: Str) {
  commit = Commit { version: 3, crew: "bob", snapshot: 2, sites: [NewSite { name, kind: :pole }] }
  io.open_to_write(log_file).add(commit_log.line_for(commit))
}

test "a killed run's commit survives a power cut once it has been shown" {
  _ = with_two_poles()
  add_unsynced_pole("P3")
  expect stored_sites() == ["P1", "P2", "P3"]
  Disk.restart(each(0..10))
  expect stored_sites() == ["P1", "P2", "P3"]
}

test "a killed run's commit survives a power cut once a crew has begun on it" {
  var store = with_two_poles()
  add_unsynced_pole("P3")
  expect store.begin("cat").snapshot == 3
  Disk.restart(each(0..10))
  expect stored_sites() == ["P1", "P2", "P3"]
}

test "a killed run's commit survives a power cut once a crew has refreshed to it" {
  var store = with_two_poles(), transaction = store.begin("cat")
  add_unsynced_pole("P3")
  store.refresh(edit transaction)
  expect transaction.snapshot == 3
  Disk.restart(each(0..10))
  expect stored_sites() == ["P1", "P2", "P3"]
}

// What the crews have asked for and been told, which outlives a crash.
port Crews {
  next_name() -> Text
  hear_of(name: Str)
}

shared type FakeCrews { names_used: Int = 0, reported: List<Text> = [] }

FakeCrews is Crews {
  fn next_name(edit self) -> Text {
    @names_used += 1
    "P{@names_used}"
  }

  fn hear_of(edit self, name: Str) { @reported.push(name) }
}

fn run_two_commits() {
  var store = read("map")
  for _ in 0..2 {
    name = Crews.next_name()
    outcome = add_pole(edit store, name)
    expect outcome is :committed(_, _)
    Crews.hear_of(name)
  }
}

test "whatever fails, no commit that was reported is lost" with Crews = FakeCrews {} {
  create("map")
  simulate(() => sim.with_crashes(() => {
    for _ in 0..2 {
      run_two_commits() catch io.Error(_) {}
    }
  }))

  Disk.restart(Sim.below(9))
  expect stored_sites().filter(name => Crews.reported.has(name)) == Crews.reported
}

test "a store is made once, and only on purpose" {
  expect read("map") fails StoreError.not_a_store
  _ = with_two_poles()
  expect create("map") fails StoreError.already_a_store
  expect stored_sites() == ["P1", "P2"]
}

test "somebody else's file isn't taken for a mark" {
  io.make_folders("map")
  io.save(mark_file, "a list of the folders that have been synced\n")
  expect create("map") fails StoreError.mark_name_taken
  expect read("map") fails StoreError.not_a_store
}

test "somebody else's file isn't taken for a log" {
  io.make_folders("map")
  io.save(log_file, each("", "a diary that is longer than the header\n"))
  expect read("map") fails StoreError.bad_header
}

// What a folder may have under a name before a store is made in it.
type Occupant = file(List<u8>) | folder | part_of_another_store

test "a new store takes nothing that was in its folder" (occupant: Occupant) {
  create("other")
  var other = read("other")
  _ = add_pole(edit other, "Q1")

  // Every name that a store in use has is tried, so that a new file is covered too.
  for name in io.list_names("other") {
    (folder, path): (Path, Path) = ("with-{name}", "with-{name}/{name}")
    io.make_folders(folder)
    match occupant {
      :file(bytes) => io.save(path, bytes)
      :folder => io.make_folders(path)
      :part_of_another_store => io.copy_file("other/{name}", path)
    }

    before = io.list(folder)
    expect create(folder) fails _
    expect io.list(folder) == before
  }
}

test "a store can share its folder with files of other names" {
  io.make_folders("map")
  io.save("map/notes", "a diary")
  _ = with_two_poles()
  expect stored_sites() == ["P1", "P2"] and io.read_text("map/notes") == "a diary"
}

test "a commit is judged against those of other runs" {
  var first = with_two_poles(), second = read("map")
  var transaction = second.begin("bob")
  transaction.add_site(second.engine.history, "P3", :transformer(none))
  _ = add_pole(edit first, "P3")
  expect second.commit(transaction) is :refused(refusal) and refusal.culprit == 3
}

test "a torn end is ignored, and cut off by the next writer" {
  var store = with_two_poles()
  io.save(log_file, concat([io.read(log_file), "1234abcd \{\"vers"]))
  expect stored_sites() == ["P1", "P2"]
  expect add_pole(edit store, "P3") is :committed(3, _)
  expect stored_sites() == ["P1", "P2", "P3"]
}

test "damage to any byte of a commit is noticed, even in the last" {
  _ = with_two_poles()
  whole = io.read(log_file)
  for at in commit_log.header.size..whole.size {
    var bytes = copy whole
    bytes[at] ^= 1
    io.save(log_file, bytes)
    expect read("map") fails StoreError.damaged(_)
    io.save(log_file, whole[..at])
    expect read("map") fails StoreError.damaged(_)
  }
}

type Harm = flip(at: u8, bit: Int) | cut(u8) | replace(List<u8>) | remove

fn harm_log(harm: Harm) {
  var bytes = io.read(log_file)
  match harm {
    :flip(at, bit) => bytes[at % bytes.size] ^= 1 << bit.floor_mod(8)
    :cut(size) => bytes.truncate(size % bytes.size)
    :replace(other) => bytes = other
    :remove => return io.remove(log_file)
  }

  io.save(log_file, bytes)
}

test "a store that has had a commit is never said not to exist" (harm: Harm) {
  var store = with_two_poles()
  harm_log(harm)
  expect read("map") fails StoreError(error) and error != :not_a_store
  expect store.begin("bob") fails StoreError(other) and other != :not_a_store
}

fn cut_last_commit_short() {
  whole = io.read(log_file)
  io.save(log_file, whole[..whole.size - 5])
}

test "damage to a commit is noticed after a power cut and another run" {
  _ = with_two_poles()
  Disk.restart(each(0..10))
  var store = read("map")
  expect store.begin("bob").snapshot == 2
  cut_last_commit_short()
  expect read("map") fails StoreError.damaged(2)
}

test "damage to a commit is noticed though the mark's file has gained a line" {
  var store = with_two_poles()
  io.append_lines(mark_file, "\n")
  expect add_pole(edit store, "P3") is :committed(3, _)
  cut_last_commit_short()
  expect read("map") fails StoreError.damaged(3)
}

// What a crash or another program may leave of the mark.
type MarkState = missing | behind | cut(u8) | lengthened(List<u8>) | overwritten(List<u8>)

fn leave_mark(state: MarkState) {
  mark = io.read(mark_file)
  match state {
    :missing => io.remove(mark_file)
    :behind => io.save(mark_file, commit_log.mark_for(1))
    :cut(size) => io.save(mark_file, mark.first_items(size))
    :lengthened(bytes) => io.save(mark_file, concat([mark, bytes]))
    :overwritten(bytes) => io.save(mark_file, bytes)
  }
}

test "a commit that a crew has begun on is never dropped silently" (
  state: MarkState,
  is_new_run: Bool,
  lost: u8,
) {
  var store = with_two_poles()
  leave_mark(state)
  if is_new_run { store = read("map") }
  expect store.begin("bob").snapshot == 2

  whole = io.read(log_file)
  io.save(log_file, whole[..max(commit_log.header.size, whole.size - 1 - lost)])
  expect read("map") fails StoreError.damaged(_)
}

test "a run stops if its log is replaced by another" {
  var store = with_two_poles()
  create("other")
  var other = read("other")
  for name in ["Q1", "Q2", "Q3"] { _ = add_pole(edit other, name) }
  io.save(log_file, io.read("other/commits.log"))
  expect add_pole(edit store, "P3") fails StoreError.replaced
}

test "a full disk fails the commit, and stores none of it" {
  var store = with_two_poles()
  Fs.free_bytes = each(0, 20)
  expect add_pole(edit store, "P3") fails io.Error { reason: :full, .. }
  expect stored_sites() == ["P1", "P2"]
}
