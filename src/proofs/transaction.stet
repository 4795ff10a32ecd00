// What follows from a transaction's edits, for the proofs of the plan and the engine.
part of transaction

// A transaction has one edit of a wire at most.
pub proof fn each_edit_decides(transaction: Transaction, before: Amount?, at: Int) {
  spec edits = transaction.edits()

  require 0 <= at < edits.size

  claim edited(before, edits, edits[at].a, edits[at].b) == edits[at].capacity

  prove every i in 0..edits.size { i == at or not joins(edits[i], edits[at].a, edits[at].b) }
}

// A home can only lose its last wire to a commit that removes one of them.
pub proof fn only_kept_homes_are_at_risk(transaction: Transaction, history: History) {
  spec combined = graph_after(history.commits + [transaction.next_commit(history)])
  claim transaction.loses_a_kept_home(history, combined) or every id, site in history.sites {
    if site.added_as is :home(_) and graph_after(history.commits).has_wire(id) {
      combined.has_wire(id) or not transaction.sees_a_wire_at(history, site.name)
    }
  }

  prove every id, site in history.sites {
    if site.added_as is :home(_)
        and graph_after(history.commits).has_wire(id)
        and transaction.sees_a_wire_at(history, site.name) {
      combined.has_wire(id) or transaction.keeps_home(history, id)
    }
  } by {
    a_lost_wire_was_removed(history.commits, transaction.next_commit(history), id)
  }
}

pub proof fn sites_are_added(transaction: Transaction, before: History, after: History) {
  require not transaction.has_site_clash(before)
  require after.commits == before.commits + [transaction.next_commit(before)]
  claim transaction.has_its_sites_in(after)
}
