// Decides commits. It keeps everything in memory, and leaves the files to the store.
import ./diagnosis { Problem, Refusal, diagnose, own_problem }
import ./history { Commit, History, Version }
import ./network { Wire }
import ./plan { Plan }
import ./survey { Survey }
import ./transaction { Ends, Transaction }
import ./view { View }

pub type Outcome = committed(version: Version, sites_rechecked: Size) | unchanged | refused(Refusal)

pub type Engine {
  pub readonly history: History,
  head: View,
  past: View,  // Moved to whichever older version is needed, so that `head` never has to be.
}

pub fn Engine.new() -> Engine { Engine { history: History(), head: View(), past: View() } }

// Returns the network as of a version, or else the newest.
pub fn Engine.view_at(self, version: Version?) -> View {
  wanted = @history.version_or_latest(version)
  if wanted == @head.version { return @head }
  var view = View()
  view.move_to(@history, wanted)
  view
}

// Takes in commits that have been accepted already.
pub fn Engine.catch_up(edit self, take commits: List<Commit>) {
  claim if succeeds { @history.commits == old @history.commits + commits }

  for commit in take commits { @history.add(commit) }
  @head.move_to(@history, @history.latest())
}

// Returns what's wrong with a transaction on its own snapshot, whatever others have done since.
pub fn Engine.check(edit self, transaction: Transaction) -> Problem? {
  @past.move_to(@history, transaction.snapshot)
  plan = Plan(@history, transaction)
  own_problem(@history, plan, @past, Survey(@past.network, plan.change))
}

// Combines a transaction with the commits that are newer than its snapshot.
pub fn Engine.commit(edit self, transaction: Transaction) -> Outcome {
  // Only a commit that's accepted changes the map or its history.
  claim if succeeds and result is not :committed(_, _) {
    identical(@history, old @history) and identical(@head, old @head)
  }

  // That adds this transaction to the history, as the version that's reported.
  claim if succeeds and result is :committed(version, _) {
    @history.commits == old @history.commits + [transaction.as_commit(old @history)]
      and version == @history.latest()
  }

  if clash(@history, transaction) is some(refusal) { return :refused(refusal) }

  plan = Plan(@history, transaction)
  survey = Survey(@head.network, plan.change)
  if diagnose(@history, plan, transaction.snapshot, @head, survey, edit @past) is some(refusal) {
    return :refused(refusal)
  }

  commit = transaction.as_commit(@history)
  if commit.sites.is_empty() and commit.wires.is_empty() { return :unchanged }
  @catch_up([commit])
  :committed(@history.latest(), survey.sites.size)
}

// Finds a newer commit that changed one of the same wires, or gave a name to a different site.
fn clash(history: History, transaction: Transaction) -> Refusal? {
  for name, kind in transaction.sites {
    site = history.sites[history.id_at(name, history.latest()) else continue]
    if site.kind != kind {
      return Refusal { problem: :site_clash(name), culprit: site.added_in }
    }
  }

  for ends, _ in transaction.wires {
    if first_change(history, ends, transaction.snapshot) is some(version) {
      return Refusal { problem: :wire_clash(ends), culprit: version }
    }
  }

  none
}

fn first_change(history: History, ends: Ends, snapshot: Version) -> Version? {
  a = try history.id_at(ends.a, history.latest())
  b = try history.id_at(ends.b, history.latest())
  history.first_change_after(Wire.between(a, b), snapshot)
}
