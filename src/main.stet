// rewire: a versioned store for a map of transformers, poles and homes.
import cli
import io
import system
import ./history { Inconsistent, NoSuchVersion, Version }
import ./listing
import ./report
import ./script { SyntaxError }
import ./session { Misstep, Session }
import ./store { StoreError }
import ./transaction { Mistake }

// Nothing else appends to a log, so the claims on `Store.commit` cover every commit's line.
claim never uses io.Appender.add except [store.Store.commit]

// Keeps a versioned map of a power network, and refuses rewiring plans that collide.
data Options { command: Command }

type Command =
  | init(store: cli.File)                          // make an empty store in a folder
  | run(store: cli.File, script: cli.FileOrDash?)  // run a script, or standard input
  | show(store: cli.File, AsOf)                    // list the sites and wires
  | path(store: cli.File, site: Text, AsOf)        // list the wires that supply a site
  | log(store: cli.File)                           // list the commits

data AsOf {
  at: Version?,  // look at this version, and not the newest
}

Options is cli.Cli { command as "COMMAND" }
AsOf is cli.Cli { at as "--at VERSION" }

const exit_refused: u8 = 1
const exit_mistake: u8 = 2
const exit_failure: u8 = 3

// `line_number` is left at the script's line that failed, or at 0 if no line did.
fn run_script(folder: Path, script_path: Path?, edit line_number: Int) -> u8 {
  var input = io.reader_or_stdin(script_path), session = Session(store.read(folder))
  var lines_read = 0
  while input.read_line() is some(line) {
    lines_read += 1
    line_number = lines_read
    if script.parse(line) is some(step) and session.run(step) is some(answer) {
      io.write_stdout("{step.crew}: {answer}\n")
    }

    line_number = 0
  }

  session.finish()
  if session.has_refusals { exit_refused } else { 0 }
}

fn carry_out(command: Command, edit line_number: Int) -> u8 {
  match command {
    :init(folder) => store.create(folder.path())
    :run(folder, file) => return run_script(folder.path(), file?.path(), edit line_number)
    :show(folder, as_of) => {
      engine = store.read(folder.path()).engine
      io.write_stdout(listing.map_text(engine.history, engine.view_at(as_of.at)))
    }
    :path(folder, site, as_of) => {
      engine = store.read(folder.path()).engine
      io.write_stdout(listing.path_text(engine.history, engine.view_at(as_of.at), site))
    }
    :log(folder) => io.write_stdout(listing.log_text(store.read(folder.path()).engine.history))
  }

  0
}

fn misstep_text(misstep: Misstep) -> Text {
  match misstep {
    :not_begun(crew) => "{crew} hasn't begun a transaction"
    :already_begun(crew) => "{crew} already has a transaction open"
    :never_finished(crew) => "the script ended before {crew} committed, so that plan wasn't stored"
  }
}

fn store_error_text(error: StoreError) -> Text {
  match error {
    :not_a_store => "there's no store in that folder (init makes one)"
    :already_a_store => "there's already a store in that folder"
    :mark_name_taken => "that folder has something named synced, and a store needs that name"
    :bad_header => "the store is damaged, or commits.log isn't a store's log"
    :damaged(version) => "the store is damaged: version {version} can't be read"
    :replaced => "the store's log was replaced during this run"
  }
}

fn main() -> u8 {
  options = cli.read<Options>("rewire") catch e { return cli.report(e) }
  var line_number = 0
  carry_out(options.command, edit line_number) catch failure {
    (exit_code, message): (u8, Text) = match failure {
      SyntaxError(e) => (exit_mistake, e.message)
      Mistake(e) => (exit_mistake, report.mistake_text(e))
      Misstep(e) => (exit_mistake, misstep_text(e))
      NoSuchVersion(e) => (exit_mistake, "there's no version {e.wanted}: the newest is {e.latest}")
      StoreError(e) => (exit_failure, store_error_text(e))
      Inconsistent(e) => (exit_failure, "the store is damaged: version {e.version} isn't valid")
      io.Error(e) => (exit_failure, "{e}")
    }

    place = if line_number > 0 { "line {line_number}: " } else { "" }
    io.report(exit_code, "rewire: {system.unquoted_line(place + message)}")
  }
}
