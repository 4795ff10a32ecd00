// What follows from a transaction's edits, for the proofs of the plan and the engine.
part of transaction

// A transaction has one edit of a wire at most.
pub proof fn each_edit_decides(transaction: Transaction, before: Amount?, at: Int) {
  spec edits = transaction.wires.all()

  require 0 <= at < edits.size

  claim edited(before, edits, edits[at].a, edits[at].b) == edits[at].capacity
}

// A home can only lose its last wire to a commit that removes one of them.
pub proof fn only_kept_homes_are_at_risk(transaction: Transaction, history: History) {
  spec combined = graph_after(history.commits + [transaction.next_commit(history)])
  claim transaction.loses_a_kept_home(history, combined) or every id, site in history.sites {
    if site.added_as is :home(_) and graph_after(history.commits).has_wire(id) {
      combined.has_wire(id) or not transaction.leaves_a_wire_at(history, site.name)
    }
  }

  prove every id, site in history.sites {
    if site.added_as is :home(_)
        and graph_after(history.commits).has_wire(id)
        and transaction.leaves_a_wire_at(history, site.name) {
      combined.has_wire(id) or transaction.keeps_home(history, id)
    }
  } by {
    a_lost_wire_was_removed(history.commits, transaction.next_commit(history), id)
  }
}

pub proof fn sites_are_added(transaction: Transaction, before: History, after: History) {
  require not transaction.has_name_clash(before)
  require after.commits == before.commits + [transaction.next_commit(before)]
  claim transaction.has_its_sites_in(after)
}

spec fn has_seen_neighbor(transaction: Transaction, history: History, site: SiteRecord) -> Bool {
  any neighbor in site.neighbors {
    history.sites.get(neighbor) is some(other)
      and transaction.sees(history, site.name, other.name) is not none
  }
}

proof fn sees_both_ways(transaction: Transaction, history: History, a: Str, b: Str) {
  claim transaction.sees(history, a, b) == transaction.sees(history, b, a)

  if transaction.snapshot <= history.commits.size {
    edits_have_no_direction(
      capacity_after(history.commits[..transaction.snapshot], a, b),
      transaction.wires.all(),
      a,
      b,
    )
  }
}

// A wire that a crew sees is either its own, or one that the history lists.
proof fn sees_only_new_wires_and_neighbors(transaction: Transaction, history: History, id: SiteId) {
  require transaction.snapshot <= history.commits.size, id < history.sites.size
  claim transaction.sees_a_wire_at(history, history.sites[id].name)
    == (has_seen_neighbor(transaction, history, history.sites[id])
      or any made in transaction.wires.all() {
        made.capacity is not none and touches(made, history.sites[id].name)
      })

  name = history.sites[id].name
  edits = transaction.wires.all()
  snapshot = history.commits[..transaction.snapshot]
  if edits.find_where(made => made.capacity is not none and touches(made, name)) is some(at) {
    each_edit_decides(transaction, capacity_after(snapshot, edits[at].a, edits[at].b), at)
  } else {
    prove every other: Text {
      if transaction.sees(history, name, other) is not none {
        has_seen_neighbor(transaction, history, history.sites[id])
      }
    } by {
      some_edit_decides(capacity_after(snapshot, name, other), edits, name, other)
      wires_join_neighbors(history, transaction.snapshot, id, other)
    }
  }
}
