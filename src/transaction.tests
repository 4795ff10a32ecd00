// Version 1 has a transformer T that feeds a pole P.
fn first_version() -> History {
  var history = History(), survey_crew = Transaction("survey", 0)
  survey_crew.add_site(history, "T", :transformer(none))
  survey_crew.add_site(history, "P", :pole)
  survey_crew.add_wire(history, Ends("T", "P"), 10)
  history.add(survey_crew.as_commit(history))
  history
}

test "a crew sees its own edits, and not those of later commits" {
  var history = first_version(), ann = Transaction("ann", 1), bob = Transaction("bob", 1)
  bob.remove_wire(history, Ends("P", "T"))
  bob.add_site(history, "Q", :pole)
  expect bob.capacity(history, Ends("T", "P")) is none
  history.add(bob.as_commit(history))

  expect ann.capacity(history, Ends("T", "P")) == 10
  expect ann.add_wire(history, Ends("P", "Q"), 1) fails :no_such_site("Q")
}

test "a refresh shows a crew the newest version, under its own edits" {
  var history = first_version(), ann = Transaction("ann", 1), bob = Transaction("bob", 1)
  ann.add_site(history, "R", :pole)
  ann.add_wire(history, Ends("T", "R"), 2)
  ann.remove_wire(history, Ends("T", "P"))
  bob.add_site(history, "Q", :pole)
  bob.add_wire(history, Ends("P", "Q"), 1)
  history.add(bob.as_commit(history))

  before = ann.as_commit(history)
  ann.refresh(history)
  expect ann.as_commit(history) == Commit { ..before, snapshot: 2 }
  expect ann.capacity(history, Ends("P", "Q")) == 1
  expect ann.capacity(history, Ends("T", "P")) is none
}

test "a wire that both crews removed is only gone once, after a refresh" {
  var history = first_version(), ann = Transaction("ann", 1), bob = Transaction("bob", 1)
  ann.remove_wire(history, Ends("T", "P"))
  ann.retire(history, "T")
  bob.remove_wire(history, Ends("T", "P"))
  bob.add_site(history, "Q", :pole)
  bob.add_wire(history, Ends("P", "Q"), 1)
  history.add(bob.as_commit(history))

  ann.refresh(history)
  expect ann.retire(history, "P") fails :still_wired("P")
}

test "an edit that was undone isn't a change" {
  history = first_version()
  var ann = Transaction("ann", 1)
  ann.remove_wire(history, Ends("T", "P"))
  ann.add_wire(history, Ends("T", "P"), 12)
  expect ann.as_commit(history).wires == [WireEdit { a: "P", b: "T", capacity: 12 }]

  ann.remove_wire(history, Ends("T", "P"))
  ann.add_wire(history, Ends("T", "P"), 10)
  expect ann.wires.by_ends.is_empty()
}

test "edits that make no sense on the snapshot are mistakes" {
  history = first_version()
  var ann = Transaction("ann", 1)
  ann.add_site(history, "H", :home(1))
  expect ann.add_site(history, "T", :pole) fails :site_exists("T")
  expect ann.add_site(history, "H", :pole) fails :site_exists("H")
  expect ann.set_load(history, "G", 1) fails :no_such_site("G")
  expect ann.set_load(history, "P", 1) fails :not_a_home("P")
  expect ann.set_rating(history, "H", none) fails :not_a_transformer("H")
  expect ann.add_wire(history, Ends("P", "P"), 1) fails :wire_to_itself("P")
  expect ann.remove_wire(history, Ends("P", "P")) fails :wire_to_itself("P")
  expect ann.add_wire(history, Ends("P", "T"), 1) fails :wire_exists(_)
  expect ann.remove_wire(history, Ends("H", "P")) fails :no_such_wire(_)
  expect ann.remove_wire(history, Ends("A", "P")) fails :no_such_site("A")
}

test "a site can only be retired once the crew sees no wire at it" {
  history = first_version()
  var ann = Transaction("ann", 1)
  ann.add_site(history, "Q", :pole)
  ann.add_wire(history, Ends("P", "Q"), 1)
  for name in ["T", "P", "Q"] { expect ann.retire(history, name) fails :still_wired(name) }

  ann.remove_wire(history, Ends("T", "P"))
  ann.retire(history, "T")
  expect ann.retire(history, "P") fails :still_wired("P")
  expect ann.as_commit(history).changed_sites == [SiteEdit { name: "T", kind: :retired }]
}

test "a retired site can't be named or added again" {
  var history = first_version(), ann = Transaction("ann", 1)
  ann.remove_wire(history, Ends("T", "P"))
  ann.retire(history, "T")
  if each(false, true) {
    history.add(ann.as_commit(history))
    ann = Transaction("ann", 2)
  }

  expect ann.add_site(history, "T", :transformer(none)) fails :name_retired("T")
  expect ann.set_rating(history, "T", 1) fails :no_such_site("T")
  expect ann.retire(history, "T") fails :no_such_site("T")
  expect ann.add_wire(history, Ends("T", "P"), 1) fails :no_such_site("T")
}

test "a site that's added and then retired never existed" {
  history = first_version()
  var ann = Transaction("ann", 1)
  for name in ["A", "B", "C", "D"] { ann.add_site(history, name, :pole) }
  ann.retire(history, "A")
  ann.retire(history, "C")
  expect ann.retire(history, "A") fails :no_such_site("A")
  ann.add_site(history, "A", :home(1))

  commit = ann.as_commit(history)
  expect commit.sites.map(site => copy site.name) == ["B", "D", "A"]
  expect commit.changed_sites.is_empty()
}

test "new sites keep their order through a refresh" {
  var history = first_version(), ann = Transaction("ann", 1), bob = Transaction("bob", 1)
  for name in ["A", "B", "C", "D", "E"] { ann.add_site(history, name, :pole) }
  ann.retire(history, "B")
  bob.add_site(history, "A", :pole)
  history.add(bob.as_commit(history))

  ann.refresh(history)
  ann.retire(history, "D")
  ann.add_site(history, "F", :pole)
  ann.retire(history, "C")
  expect ann.as_commit(history).sites.map(site => copy site.name) == ["E", "F"]
}

test "a wire whose capacity was changed counts once" {
  history = first_version()
  var ann = Transaction("ann", 1)
  ann.remove_wire(history, Ends("T", "P"))
  ann.add_wire(history, Ends("T", "P"), 12)
  expect ann.retire(history, "P") fails :still_wired("P")
  ann.remove_wire(history, Ends("T", "P"))
  ann.retire(history, "P")
  ann.add_site(history, "Q", :pole)
  ann.add_wire(history, Ends("T", "Q"), 1)
  expect ann.retire(history, "T") fails :still_wired("T")
}
