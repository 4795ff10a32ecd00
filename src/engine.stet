// Decides commits. It keeps everything in memory, and leaves the files to the store.
import ./committed { an_empty_commit_changes_nothing, graph_after }
import ./diagnosis { Problem, Refusal, diagnose, own_problem }
import ./forest { graph_of }
import ./graph { same_wires_make_the_same_graph }
import ./history { Commit, History, Version }
import ./plan { Plan, fits_just_if_valid, leaves_the_same_network }
import ./survey { Survey }
import ./transaction { Transaction, only_kept_homes_are_at_risk, sites_are_added }
import ./view { View, newest_view_is_the_committed_network, stays_right }

pub type Outcome = committed(version: Version, sites_rechecked: Size) | unchanged | refused(Refusal)

pub type Engine {
  pub readonly history: History,
  head: View,
  past: View,  // Moved to whichever older version is needed, so that `head` never has to be.
}
  // `head` has just the wires, capacities and kinds that were committed up to its version.
  claim @head.shows(@history)
  claim if @head.version == @history.commits.size {
    @head.network.sites.size == @history.sites.size
  }

pub fn Engine.new() -> Engine { Engine { history: History(), head: View(), past: View() } }

// This is only false after `catch_up` has failed.
pub fn Engine.is_caught_up(self) -> Bool { @head.version == @history.latest() }

// Returns the network as of a version, or else the newest.
pub fn Engine.view_at(self, version: Version?) -> View {
  // It has just the wires, capacities and kinds that were committed.
  claim if succeeds {
    result.shows(@history) and result.version == (version else @history.latest())
  }

  wanted = @history.version_or_latest(version)
  if wanted == @head.version { return @head }
  var view = View()
  view.move_to(@history, wanted)
  view
}

// Takes in commits that have been accepted already.
pub fn Engine.catch_up(edit self, take commits: List<Commit>) {
  claim if succeeds { @history.commits == old @history.commits + commits }
  claim if commits is [commit]
      and (old @history).can_add(commit)
      and graph_after(old @history.commits + commits).is_valid() {
    succeeds
  }

  claim if succeeds {
    @is_caught_up() and graph_of(@head.network.sites) == graph_after(@history.commits)
  }

  for at, commit in take commits {
    invariant @history.commits == old @history.commits + (old commits)[..at]

    spec before = @history
    @history.add(commit)
    proof stays_right(@head, before, @history)
  }

  proof same_wires_make_the_same_graph(
    @history.graph_at(@history.commits.size),
    graph_after(@history.commits),
  )
  @head.move_to(@history, @history.latest())
  proof newest_view_is_the_committed_network(@head, @history)
}

// Returns what's wrong with a transaction on its own snapshot, whatever others have done since.
// The crew then counts as having been told of it.
pub fn Engine.check(edit self, edit transaction: Transaction) -> Problem? {
  claim if succeeds and result is some(problem) {
    transaction.has_been_told(old transaction, problem)
  } else {
    identical(transaction, old transaction)
  }

  problem = try @problem_on_snapshot(transaction)
  transaction.note_report(problem)
  problem
}

// There's only a clash on the snapshot if a refresh has brought it in.
fn Engine.problem_on_snapshot(edit self, transaction: Transaction) -> Problem? {
  if transaction.first_clash(@history, transaction.snapshot) is some(found) { return found.problem }
  @past.move_to(@history, transaction.snapshot)
  plan = Plan(@history, transaction)
  own_problem(@history, plan, @past, Survey(@past.network, plan.change))
}

// Combines a transaction with the commits that are newer than its snapshot.
pub fn Engine.commit(edit self, transaction: Transaction) -> Outcome {
  spec combined = graph_after(old @history.commits + [transaction.next_commit(old @history)])
  proved require @is_caught_up()

  // Crews that change different wires and sites both commit, whenever their combined network is
  // valid. The one exception is a home that each left a wire, if between them they take them all.
  claim if transaction.snapshot <= old @history.commits.size {
    (succeeds and result is not :refused(_))
      == (not transaction.has_clash(old @history)
        and combined.is_valid()
        and not transaction.loses_a_kept_home(old @history, combined))
  }

  // No home that had a wire is left without one, unless the crew saw that it was taking the last.
  claim if succeeds
      and result is not :refused(_)
      and transaction.snapshot <= old @history.commits.size {
    every id, site in old @history.sites {
      if site.added_as is :home(_) and graph_after(old @history.commits).has_wire(id) {
        combined.has_wire(id) or not transaction.leaves_a_wire_at(old @history, site.name)
      }
    }
  }

  // Only a commit that's accepted changes the map or its history.
  claim if succeeds and result is not :committed(_, _) {
    identical(@history, old @history) and identical(@head, old @head)
  }

  // A crew never overwrites a change that it didn't see.
  claim if succeeds and result is not :refused(_) { not transaction.has_clash(old @history) }

  // A commit that's accepted adds this transaction to the history, as the version that's reported.
  claim if succeeds and result is :committed(version, _) {
    @history.commits == old @history.commits + [transaction.next_commit(old @history)]
      and version == @history.latest()
      and transaction.has_its_sites_in(@history)
  }

  // The map is then the combined network, which is valid.
  claim if succeeds and result is not :refused(_) {
    graph_of(@head.network.sites) == combined and combined.is_valid()
  }

  if transaction.first_clash(@history, @history.latest()) is some(refusal) {
    return :refused(refusal)
  }

  plan = Plan(@history, transaction)
  proof newest_view_is_the_committed_network(@head, @history)
  proof leaves_the_same_network(
    plan.change,
    transaction.next_commit(@history),
    @history,
    @head.network,
  )
  survey = Survey(@head.network, plan.change)
  proof if transaction.snapshot <= @history.commits.size {
    fits_just_if_valid(plan, survey, combined, transaction, @history)
    only_kept_homes_are_at_risk(transaction, @history)
  }

  if diagnose(@history, plan, transaction.snapshot, @head, survey, edit @past) is some(refusal) {
    return :refused(refusal)
  }

  // For a large plan, these hold much memory, which the history can now use.
  sites_rechecked = survey.sites.size
  _ = take survey
  _ = take plan

  commit = transaction.as_commit(@history)
  if commit.sites.is_empty() and commit.changed_sites.is_empty() and commit.wires.is_empty() {
    proof an_empty_commit_changes_nothing(@history.commits, commit)
    return :unchanged
  }

  spec before = @history
  @catch_up([commit])
  proof sites_are_added(transaction, before, @history)
  :committed(@history.latest(), sites_rechecked)
}
