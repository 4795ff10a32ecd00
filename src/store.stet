// Keeps an engine's commits in a folder that several runs may share.
//
// Runs take turns at the log. Each turn begins by reading what others have added, so a commit is
// always judged against the newest map, and no lock is held while a crew plans.
import crc
import io
import ./commit_log
import ./engine { Engine, Outcome }
import ./diagnosis { Problem }
import ./history { Version }
import ./transaction { Transaction }

pub type StoreError =
  | not_a_store
  | already_a_store
  | mark_name_taken   // A folder with no log has something where the mark would go.
  | bad_header        // The log is damaged from its start, or is somebody else's file.
  | damaged(Version)  // The first commit that can't be read.
  | replaced          // The log no longer begins with what this run has read.

// After any call fails, the engine may be ahead of the files, and the store mustn't be used.
pub type Store {
  folder: Path,
  pub readonly engine: Engine,
  read_size: Size = 0,     // How much of the log the engine has taken in,
  read_checksum: u32 = 0,  // and the checksum of that much.
  bookmark: io.Bookmark? = none,
}

fn log_path(folder: Path) -> Path { "{folder}/commits.log" }
fn mark_path(folder: Path) -> Path { "{folder}/synced" }

pub fn create(folder: Path) {
  io.make_folders(folder)
  if io.exists(mark_path(folder)) and not io.exists(log_path(folder)) {
    fail StoreError.mark_name_taken
  }

  io.save_new(log_path(folder), commit_log.header) catch io.Error { reason: :exists, .. } {
    fail StoreError.already_a_store
  }
}

// Reads a store without changing it, so it needs no permission to write.
pub fn read(folder: Path) -> Store {
  log = io.open(log_path(folder)) catch io.Error { reason: :missing, .. } {
    fail missing_log(folder)
  }

  log.lock(shared: true)
  var store = Store { folder, engine: Engine() }
  if store.read_on(log) is :maybe_unsynced { log.sync() }
  store
}

// A mark shows that there was a store here, and that it has lost its commits.
fn missing_log(folder: Path) -> StoreError {
  if read_mark(folder) > 0 { :damaged(1) } else { :not_a_store }
}

// Starts a transaction on a version, or else on the newest.
pub fn Store.begin(edit self, crew: Str, snapshot: Version? = none) -> Transaction {
  log = @take_turn()
  @bookmark = log.into_bookmark()
  Transaction(crew, @engine.history.version_or_latest(snapshot))
}

// Moves a transaction to the newest version, whichever run committed it.
pub fn Store.refresh(edit self, edit transaction: Transaction) {
  claim if succeeds { transaction.is_refresh_of(old transaction, @engine.history) }

  // It commits nothing, and adds nothing to the log.
  claim Engine.commit never called
  claim io.Appender.add never called

  log = @take_turn()
  @bookmark = log.into_bookmark()
  transaction.refresh(@engine.history)
}

pub fn Store.check(edit self, edit transaction: Transaction) -> Problem? {
  @engine.check(edit transaction)
}

pub fn Store.commit(edit self, transaction: Transaction) -> Outcome {
  // The answer is the engine's, for this transaction.
  claim if succeeds {
    any Engine.commit(_, judged) returned outcome {
      identical(judged, transaction) and identical(outcome, result)
    }
  }

  // A commit isn't reported until its own line has been added to the log, and synced after that.
  claim if succeeds and result is :committed(version, _) {
    @engine.history.commits.last() is some(commit)
      and commit.version == version
      and transaction.is_recorded_by(commit)
      and transaction.has_its_sites_in(@engine.history)
      and any io.Appender.add(_, line) returned _ { line == commit_log.line_for(commit).bytes }
  }

  claim if succeeds {
    after io.Appender.add(_, _) returned _ { io.Appender.sync returned _ }
  }

  // Nothing else is added to the log, and that line isn't cut off again.
  claim before io.Appender.add(_, _) { last Engine.commit returned :committed(_, _) }
  claim io.Appender.add.calls.size <= 1
  claim before io.Appender.cut_to(_, _) { not io.Appender.add called }

  var log = @take_turn()
  outcome = @engine.commit(transaction)
  if outcome is :committed(version, _) {
    line = commit_log.line_for(@engine.history.commits[version - 1])
    log.add(line)
    log.sync()
    @note_read(line)
    @write_mark()
  }

  @bookmark = log.into_bookmark()
  outcome
}

// Waits for the lock, and leaves the log synced and marked, with no torn end, and all of it in the
// engine.
fn Store.take_turn(edit self) -> io.Appender {
  if not io.exists(log_path(@folder)) { fail missing_log(@folder) }
  var log = io.open_appender(log_path(@folder), @bookmark.take())
  if log.change is :other {
    seen = log.file.read_exact(0, @read_size) else fail StoreError.replaced
    if crc.crc32c(0, seen) != @read_checksum { fail StoreError.replaced }
  }

  durability = @read_on(log.file)
  if log.size > @read_size { log.cut_to(@read_size) }
  if durability is :maybe_unsynced {
    log.sync()
    @write_mark()
  }

  log
}

// A commit that's past the mark may be one that a killed run never synced. Nobody may build on
// that, or show it, until it's durable.
type Durability = synced | maybe_unsynced

// Takes in the commits that this run hasn't seen. The caller holds the lock.
fn Store.read_on(edit self, log: io.File) -> Durability {
  if @read_size == 0 {
    header = log.read_exact(0, commit_log.header.size) else fail StoreError.bad_header
    if header != commit_log.header.bytes { fail StoreError.bad_header }
    @note_read(header)
  }

  known = @engine.history.latest()
  bytes = log.read_exact(@read_size, log.size() - @read_size) else fail StoreError.replaced
  scan = commit_log.scan(bytes) catch e { fail StoreError.damaged(known + e.whole_commits + 1) }
  latest = known + scan.commits.size
  marked = read_mark(@folder)
  if marked > latest { fail StoreError.damaged(latest + 1) }

  @note_read(bytes[..scan.size])
  @engine.catch_up(take scan.commits)
  if latest > marked { :maybe_unsynced } else { :synced }
}

fn Store.note_read(edit self, bytes: [u8]) {
  @read_size += bytes.size
  @read_checksum = crc.crc32c(@read_checksum, bytes)
}

fn read_mark(folder: Path) -> Version {
  bytes = io.read(mark_path(folder)) catch io.Error { reason: :missing, .. } { return 0 }
  commit_log.read_mark(bytes) else 0
}

// The commit is durable by now, so a failure here mustn't be reported as the commit's.
fn Store.write_mark(self) {
  mark = commit_log.mark_for(@engine.history.latest())
  io.open_to_write(mark_path(@folder), durable: false).write_at(0, mark) catch e {
    Log.line("rewire: warning: {e}")
  }
}
