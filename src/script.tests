fn action(line: Str) -> Action? { parse(line)?.action }

fn complaint(line: [u8]) -> Text {
  _ = parse(line) catch e { return e.message }
  "none"
}

expect parse("  ann\tcommit  # done") == Step { crew: "ann", action: :commit }
expect parse("") is none and parse(" # ann commit") is none
expect action("ann begin") == :begin(none)
expect action("ann begin at 3") == :begin(3)
expect action("ann transformer T#1") == :apply(:add_site("T#1", :transformer(none)))
expect action("ann pole Größe") == :apply(:add_site("Größe", :pole))
expect action("ann home H1 0") == :apply(:add_site("H1", :home(0)))
expect action("ann load H1 7") == :apply(:set_load("H1", 7))
expect action("ann rate T1 0") == :apply(:set_rating("T1", 0))
expect action("ann rate T1 none") == :apply(:set_rating("T1", none))
expect action("ann retire P5") == :apply(:retire("P5"))
expect action("ann add P2 P1 40") == :apply(:add_wire(Ends { a: "P1", b: "P2" }, 40))
expect action("ann remove P1 P2") == :apply(:remove_wire(Ends { a: "P1", b: "P2" }))
expect action("ann check") == :check and action("ann abort") == :abort
expect action("ann refresh") == :refresh and action("ann refresh # to today's") == :refresh

expect complaint("ann add P1 P2") == "expected CREW add SITE SITE CAPACITY"
expect complaint("ann refresh at 5") == "expected CREW refresh"
expect complaint("ann commit now") == "expected CREW commit"

expect complaint("commit")
  .starts_with("expected a crew's name, and then one of: begin, transformer")

expect complaint([0xff]) == "the line isn't UTF-8"
expect complaint("ann pole P\u{1b}1") == "the line has a control character"
expect complaint("ann pole P\u{7f}1") == "the line has a control character"
expect complaint("ann pole P\u{202e}1") == "the line has a control character"
expect parse("ann pole Pâ~!")?.action == :apply(:add_site("Pâ~!", :pole))

test "a load, a rating or a capacity is a whole number" {
  word = each("-1", "1.5", "ten", "9223372036854775808")
  line = each("ann home H1", "ann load H1", "ann rate T1", "ann add P1 P2")
  expect complaint("{line} {word}") == "{word} isn't a whole number from 0 to 9223372036854775807"
}

test "no line makes the parser panic" (verb: Verb, rest: List<u8>) {
  _ = complaint(concat(["ann {verb.name} ", rest]))
}

table Piece | text: Str {
  step      | "ann commit"
  comment   | " # done"
  space     | " "
  tab       | "\t"
  cr        | "\r"
}

test "of what an editor shows as several lines, none is skipped" (pieces: List<Piece>) {
  line = pieces.map(piece => copy piece.text).join("")
  shown = line.split('\r').list()
  if shown[1..].all(later => later.is_blank()) {
    expect complaint(line) == complaint(shown[0])
    if complaint(line) == "none" { expect parse(line) == parse(shown[0]) }
  } else {
    expect complaint(line).contains("carriage return")
  }
}
