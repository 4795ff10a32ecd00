# Reviews

## 2027-01-07, at 7fad0d8

In the inputs below, `;` stands for a line break, and each starts from a new store that has run
examples/hillside.txt.

### Bugs, worst first

**1. A clash over a wire can't be settled if both crews removed it and the other retired an end.**

    bob begin; bob remove P2 P3; bob load H1 5
    ann begin; ann remove P2 P3; ann retire P3; ann commit
    bob refresh; bob check

- Right answer: bob can settle the clash, and commit H1's load. README.md and NOTES.md say that a
  crew settles one by setting the wire as its snapshot has it, and except only a retirement that
  clashes. bob has retired nothing, and the clash is over a wire. The ticket's aim is that he needn't
  enter the plan again.
- What happens: `check` says `wire P2 - P3 has been changed since the snapshot`, and no line clears
  that. `bob remove P2 P3` and `bob add P2 P3 10` each stop the run with exit 2,
  `there's no site named P3`, which ends every open plan in it. P3 can't be added again, another
  refresh changes nothing, and `bob commit` is refused.
- Without `ann retire P3`, README.md's advice still fails: `bob remove P2 P3` stops the run with
  `there's no wire P2 - P3`. There bob can get out by adding the wire and then removing it, which
  nothing tells him. If both crews added the same wire, `add` stops the run likewise.

**2. "Sites rechecked" counts poles that are on no supply path.** This one is slight.

    a begin; a pole Q1; a pole Q2; a pole Q3; a add Q1 Q2 1; a add Q2 Q3 1; a commit
    a begin; a add Q3 P5 1; a commit

- Right answer: `2 sites rechecked` for the last commit. NOTES.md counts a changed wire's ends and
  their supply paths, and neither Q3 nor P5 has a supply.
- What happens: `4 sites rechecked`. The mirror image, `a add Q1 P5 1`, gives 2.

### For the owner to decide

Each of these follows NOTES.md, and could hurt a user.

- **Changing a capacity after a refresh can undo another crew's removal, with no warning.**

      bob begin; bob remove P2 P3; bob add P2 P3 15
      ann begin; ann remove P2 P3; ann commit
      bob refresh; bob remove P2 P3; bob add P2 P3 20; bob check; bob commit

  `check` says sound, and the commit puts back the wire that ann removed. bob's edit hid her change,
  and nothing ever told him of it, because the `remove` that any change of capacity begins with also
  settles the clash. Without the refresh he's refused. Is that enough for rule 4?
- **Taking back a new site after a refresh can retire another crew's for good.** With
  `bob begin; bob pole N; ann begin; ann pole N; ann commit; bob refresh; bob retire N; bob commit`,
  ann's N is retired and the name is used up. bob was never told that N had stopped being his own.
- **Another crew can be blamed for a plan that was already unsound at its refresh.**

      bob begin; bob add P1 P3 9; bob refresh
      ann begin; ann remove P2 P3; ann add P2 P5 10; ann add P5 P3 10; ann commit
      bob commit

  bob's wire closes a loop in every version, and ann only made it longer. The refusal says
  `collides with version 2, committed by ann`, since a loop is known by its exact path. The ticket
  can be read as asking for `the plan has this fault on its own snapshot`. It's the same when a later
  commit moves a home whose load was already too great, or adds a fault that's reported sooner.
- **Two crews that retire the same site can't both go on.** The later one's clash can't be settled,
  so its whole plan has to be entered again, though the map is already as it wanted.
- **Without `synced`, any number of damaged commits at the log's end are erased, with no warning.**
  I removed `synced` and changed a byte in each of the last two lines. `a begin; a abort` exited with
  0, and cut both from the file. With every commit's line damaged, it left only the header. A crash
  can only tear one line.

### What was tried, and held

- About 1.8 million random commits on maps of up to 30 live sites, by five crews in three runs that
  shared a store, with refreshes, `begin at`, retirements and amounts near 2^63. A separately written
  model agreed with each verdict, each kind of problem, each `check` and samples of `show --at`. A
  plan that was sound alone was always given a commit to blame, and nothing panicked.
- A log cut short, or with a bit flipped, at every byte: always reported while `synced` was there.
  Also a repeated line, a log that was restored, moved or damaged during a run, a store behind a link,
  one store inside another, and the program piped into itself.
- Odd text: a byte order mark, CR LF, quotes, backslashes, emoji, and a name of 100 MB.
- Size: 3 million sites in one commit (4 s), 100,000 homes on one pole, and 100,000 open plans that
  each refresh, check and commit (7 s). The slowest were 50,000 commits behind: 0.08 s for a refusal,
  and 0.03 s for each `check` when crews on the old and the newest versions took turns.
