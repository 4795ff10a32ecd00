# Reviews

Each review describes the program as it was then. Bugs 1 and 3 have been fixed since, and so have five
other findings: undoing another crew's removal, two crews that retire one site, a home that settling
cuts off, a new site that a refresh drops, and lines that end in CR alone. The owner has chosen to
leave the rest, which README.md and NOTES.md give as limits.

## 2027-01-07, at 7fad0d8

In the inputs below, `;` stands for a line break, and each starts from a new store that has run
examples/hillside.txt.

### Bugs, worst first

**1. A clash over a wire can't be settled if both crews removed it and the other retired an end.**

    bob begin; bob remove P2 P3; bob load H1 5
    ann begin; ann remove P2 P3; ann retire P3; ann commit
    bob refresh; bob check

- Right answer: bob can settle the clash, and commit H1's load. README.md and NOTES.md say that a
  crew settles one by setting the wire as its snapshot has it, and except only a retirement that
  clashes. bob has retired nothing, and the clash is over a wire. The ticket's aim is that he needn't
  enter the plan again.
- What happens: `check` says `wire P2 - P3 has been changed since the snapshot`, and no line clears
  that. `bob remove P2 P3` and `bob add P2 P3 10` each stop the run with exit 2,
  `there's no site named P3`, which ends every open plan in it. P3 can't be added again, another
  refresh changes nothing, and `bob commit` is refused.
- Without `ann retire P3`, README.md's advice still fails: `bob remove P2 P3` stops the run with
  `there's no wire P2 - P3`. There bob can get out by adding the wire and then removing it, which
  nothing tells him. If both crews added the same wire, `add` stops the run likewise.

**2. "Sites rechecked" counts poles that are on no supply path.** This one is slight.

    a begin; a pole Q1; a pole Q2; a pole Q3; a add Q1 Q2 1; a add Q2 Q3 1; a commit
    a begin; a add Q3 P5 1; a commit

- Right answer: `2 sites rechecked` for the last commit. NOTES.md counts a changed wire's ends and
  their supply paths, and neither Q3 nor P5 has a supply.
- What happens: `4 sites rechecked`. The mirror image, `a add Q1 P5 1`, gives 2.

### For the owner to decide

Each of these follows NOTES.md, and could hurt a user.

- **Changing a capacity after a refresh can undo another crew's removal, with no warning.**

      bob begin; bob remove P2 P3; bob add P2 P3 15
      ann begin; ann remove P2 P3; ann commit
      bob refresh; bob remove P2 P3; bob add P2 P3 20; bob check; bob commit

  `check` says sound, and the commit puts back the wire that ann removed. bob's edit hid her change,
  and nothing ever told him of it, because the `remove` that any change of capacity begins with also
  settles the clash. Without the refresh he's refused. Is that enough for rule 4?
- **Taking back a new site after a refresh can retire another crew's for good.** With
  `bob begin; bob pole N; ann begin; ann pole N; ann commit; bob refresh; bob retire N; bob commit`,
  ann's N is retired and the name is used up. bob was never told that N had stopped being his own.
- **Another crew can be blamed for a plan that was already unsound at its refresh.**

      bob begin; bob add P1 P3 9; bob refresh
      ann begin; ann remove P2 P3; ann add P2 P5 10; ann add P5 P3 10; ann commit
      bob commit

  bob's wire closes a loop in every version, and ann only made it longer. The refusal says
  `collides with version 2, committed by ann`, since a loop is known by its exact path. The ticket
  can be read as asking for `the plan has this fault on its own snapshot`. It's the same when a later
  commit moves a home whose load was already too great, or adds a fault that's reported sooner.
- **Two crews that retire the same site can't both go on.** The later one's clash can't be settled,
  so its whole plan has to be entered again, though the map is already as it wanted.
- **Without `synced`, any number of damaged commits at the log's end are erased, with no warning.**
  I removed `synced` and changed a byte in each of the last two lines. `a begin; a abort` exited with
  0, and cut both from the file. With every commit's line damaged, it left only the header. A crash
  can only tear one line.

### What was tried, and held

- About 1.8 million random commits on maps of up to 30 live sites, by five crews in three runs that
  shared a store, with refreshes, `begin at`, retirements and amounts near 2^63. A separately written
  model agreed with each verdict, each kind of problem, each `check` and samples of `show --at`. A
  plan that was sound alone was always given a commit to blame, and nothing panicked.
- A log cut short, or with a bit flipped, at every byte: always reported while `synced` was there.
  Also a repeated line, a log that was restored, moved or damaged during a run, a store behind a link,
  one store inside another, and the program piped into itself.
- Odd text: a byte order mark, CR LF, quotes, backslashes, emoji, and a name of 100 MB.
- Size: 3 million sites in one commit (4 s), 100,000 homes on one pole, and 100,000 open plans that
  each refresh, check and commit (7 s). The slowest were 50,000 commits behind: 0.08 s for a refusal,
  and 0.03 s for each `check` when crews on the old and the newest versions took turns.

## 2027-01-07, second review, at 8c5610a

The program is as it was at the first review, and the inputs are written in the same way. I looked
where that one didn't: the words of each refusal, `path`, `log`, kills, failed writes, and other ways
for a refresh to leave a crew stuck.

### Bugs, worst first

**3. A clash over a wire can't be settled if the crew's own plan retires an end.**

    bob begin; bob remove P2 P3; bob retire P3; bob load H1 5
    ann begin; ann remove P2 P3; ann add P2 P3 12; ann commit
    bob refresh; bob check

- Right answer: bob can settle the clash, and commit. README.md and NOTES.md say that he does so by
  setting the wire as the new snapshot has it, and except only a retirement that clashes. His doesn't:
  ann never changed P3, since "wiring a site doesn't change it", and `check` names the wire.
- What happens: `check` says `wire P2 - P3 has been changed since the snapshot`. `bob add P2 P3 12`,
  which is just what README.md advises, stops the run with exit 2, `there's no site named P3`. That
  ends every open plan in it. So do `bob remove P2 P3` and `bob pole P3`. Another refresh changes
  nothing, and `bob commit` is refused, so the whole plan has to be entered again.
- It's the same if ann only removes the wire. Unlike bug 1, the site is on the new snapshot, and the
  crews needn't have made the same change. Any plan that takes down a wired pole is open to it.

**4. A refresh can make a plan keep a home that the crew disconnected on purpose.**

    bob begin; bob remove P4 H3
    ann begin; ann add H3 P5 5; ann commit
    bob refresh
    ann begin; ann remove H3 P5; ann commit
    bob refresh; bob check; bob commit

- Right answer: sound, and committed. bob took H3's only wire, ann has put the map back just as it was,
  and the combined network is valid. SPEC.md has such crews both commit. README.md says that a home
  which the crew disconnects on purpose doesn't become a kept one. With neither refresh, or with just
  the second, bob does commit.
- What happens: `unsound on its snapshot: stranded home: H3 -x- P4 - T2`, and the commit is refused
  with `the plan has this fault on its own snapshot`. It's refused with just the first refresh too.
  `bob add P4 H3 8; bob remove P4 H3` gets him out, as NOTES.md says and README.md doesn't.
- NOTES.md's "if the plan left a home a wire that others have removed since" could be stretched to
  cover this, though bob never chose to leave H3 a wire. If the owner wants that, README.md is wrong.

### For the owner to decide

Each of these follows NOTES.md or README.md, and could hurt a user.

- **Settling a clash as README.md advises can cut off a home, with no warning.**

      s begin; s add H3 P5 8; s commit
      bob begin; bob remove H3 P5
      ann begin; ann remove P4 H3; ann add P4 P5 10; ann remove H3 P5; ann add H3 P5 10; ann commit
      bob refresh; bob check; bob add H3 P5 10; bob remove H3 P5; bob check; bob commit

  bob only meant to drop a spur, and left H3 its supply. The first `check` gives just the clash, the
  second says sound, and after the commit `path` says `H3 has no supply`. The lines that settle a clash
  are also the ones that disconnect a home on purpose, so he's never told that it's stranded. If ann
  leaves that wire's capacity alone, he's told, and refused. Is that enough for rule 7?
- **A refresh can drop a crew's new site from its plan, against the ticket's "loses none of the edits".**

      bob begin; bob home N 2
      ann begin; ann home N 2; ann commit
      bob refresh
      ann begin; ann retire N; ann commit
      bob commit

  bob gets `nothing to commit` and exit 0, and there's no home N. Likewise, if he wires N and ann sets
  its load to 7, he commits a home of 7 where he wrote 2. Without the refresh, both are refused.
- **A backup of a store that's in use may not open.** I copied `commits.log`, made one commit, and then
  copied `synced`. The copy gives `the store is damaged: version 2 can't be read`, though its log is
  whole. Deleting its `synced` opens it, which README.md doesn't say. The window is short: 40 copies of
  a busy store, each by one `cp`, all opened.

### What was tried, and held

- 2,800 random stores, with six crews, refreshes, `begin at` and retirements. A separately written model
  checked the paths, gaps and amounts in 2.7 million faults, and the exact commit that was named in
  390,000 refusals. Replaying `log` gave each of 510,000 versions, and 41,000 answers of `path --at`
  were right. Nothing panicked. The model didn't judge clashes, or whether a plan should be accepted.
- 4,500 runs killed by KILL, TERM or INT, four at a time on one store: none of the 63,000 reported
  commits was lost, and none was partial. A write that failed at each byte of a commit's line gave exit
  3 and stored nothing, and the next run committed. I didn't try power cuts.
- Closed or full standard streams, a script from a pipe, a folder as the script, a store whose name isn't
  UTF-8, eight `init`s at once, and `synced` as a link to a file outside (refused, and the file unharmed).
  A log that was overwritten during a run, by a longer one that differed in one early commit, was noticed.
- Names such as `none`, `at`, `--at` and `gap`, and with joiners or no-break spaces. A script whose
  lines end in CR alone is one line, so if it begins with a comment, it does nothing and exits with 0.
- Size: a log of 4.6 GB opens and takes a commit in 7 s. Two runs that took turns on a map of 500,000
  homes made 1,000 commits in 0.1 s.
