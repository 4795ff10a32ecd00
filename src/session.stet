// Runs a script's steps on a store, and keeps each crew's open transaction between them.
import ./report
import ./script { Step }
import ./store { Store }
import ./transaction { Transaction }

// A step that's out of turn.
pub type Misstep = not_begun(crew: Text) | already_begun(crew: Text) | never_finished(crew: Text)

pub type Session {
  store: Store,
  open: Map<Text, Transaction> = Map(),
  pub readonly has_refusals: Bool = false,
}

pub fn Session.new(take store: Store) -> Session { Session { store } }

// Returns what to tell the crew, if anything.
pub fn Session.run(edit self, step: Step) -> Text? {
  if step.action is :begin(snapshot) {
    if @open.has(step.crew) { fail Misstep.already_begun(step.crew) }
    transaction = @store.begin(step.crew, snapshot)
    @open[step.crew] = transaction
    return "began on version {transaction.snapshot}"
  }

  edit transaction = @open.get(step.crew) else fail Misstep.not_begun(step.crew)
  match step.action {
    :begin(_) => panic("a begin has been handled above")
    :apply(wanted) => transaction.apply(@store.engine.history, wanted)
    :refresh => {
      @store.refresh(edit transaction)
      return "refreshed to version {transaction.snapshot}"
    }
    :check => return report.check_text(@store.check(edit transaction))
    :commit => {
      outcome = @store.commit(transaction)
      @open.swap_remove(step.crew)
      if outcome is :refused(_) { @has_refusals = true }
      return report.outcome_text(@store.engine.history, outcome)
    }
    :abort => {
      @open.swap_remove(step.crew)
      return "aborted"
    }
  }

  none
}

// A forgotten commit would otherwise look like success.
pub fn Session.finish(self) {
  if not @open.is_empty() { fail Misstep.never_finished(@open.key_at(0)) }
}
