// Reads the lines of a script, such as `ann add P1 P2 40`. Each names a crew and what it does.
import ./history { Version }
import ./network { Amount }
import ./transaction { Edit }
import ./wire_edits { Ends }

pub type Action =
  | begin(Version?)  // With no version, the snapshot is the newest.
  | apply(Edit)
  | refresh
  | check
  | commit
  | abort

pub data Step { crew: Text, action: Action }

pub data SyntaxError { message: Text }

table Verb    | operands: Str {
  begin       | " [at VERSION]"
  transformer | " NAME"
  pole        | " NAME"
  home        | " NAME LOAD"
  load        | " HOME LOAD"
  rate        | " TRANSFORMER RATING"
  retire      | " SITE"
  add         | " SITE SITE CAPACITY"
  remove      | " SITE SITE"
  refresh     | ""
  check       | ""
  commit      | ""
  abort       | ""
}

// Returns none for a line that's blank, or only a comment.
pub fn parse(line: [u8]) -> Step? {
  // An editor may show a new line there, which a comment would swallow.
  if line.cut('\r') is (_, some(rest)) and not rest.trim().is_empty() {
    fail SyntaxError { message: "the line goes on after a carriage return" }
  }

  text = line.utf8() else fail SyntaxError { message: "the line isn't UTF-8" }
  var words = text.words().list()
  if words.find_where(word => word.starts_with("#")) is some(comment) { words.truncate(comment) }
  crew = try words.first()

  // Names are printed, and mustn't be able to forge a line or control the terminal.
  if words.any(word => has_a_control_character(word)) {
    fail SyntaxError { message: "the line has a control character" }
  }

  verb = (if words.size > 1 { Verb.from_name(words[1]) } else { none }) else {
    verbs = Verb.all.map(verb => copy verb.name).join(", ")
    fail SyntaxError { message: "expected a crew's name, and then one of: {verbs}" }
  }

  Step { crew, action: parse_action(verb, words[2..]) }
}

// Most words are plain ASCII, which is quicker to test without decoding.
fn has_a_control_character(word: Str) -> Bool {
  is_plain_ascii = word.bytes.all(byte => byte is '!'..='~')
  not is_plain_ascii and word.chars.any(c => c.is_unsafe_to_print())
}

fn parse_action(verb: Verb, operands: [Str]) -> Action {
  match (verb, operands) {
    (:begin, []) => :begin(none)
    (:begin, ["at", version]) => :begin(parse_version(version))
    (:transformer, [name]) => :apply(:add_site(name, :transformer(none)))
    (:pole, [name]) => :apply(:add_site(name, :pole))
    (:home, [name, load]) => :apply(:add_site(name, :home(parse_amount(load))))
    (:load, [name, load]) => :apply(:set_load(name, parse_amount(load)))
    (:rate, [name, "none"]) => :apply(:set_rating(name, none))
    (:rate, [name, rating]) => :apply(:set_rating(name, parse_amount(rating)))
    (:retire, [name]) => :apply(:retire(name))
    (:add, [a, b, capacity]) => :apply(:add_wire(Ends(a, b), parse_amount(capacity)))
    (:remove, [a, b]) => :apply(:remove_wire(Ends(a, b)))
    (:refresh, []) => :refresh
    (:check, []) => :check
    (:commit, []) => :commit
    (:abort, []) => :abort
    else => fail SyntaxError { message: "expected CREW {verb.name}{verb.operands}" }
  }
}

fn parse_amount(word: Str) -> Amount {
  if word.to_int() is some(amount) and amount >= 0 { return amount }
  fail SyntaxError { message: "{word} isn't a whole number from 0 to {Int.max_value()}" }
}

fn parse_version(word: Str) -> Version {
  Version.of(parse_amount(word)) else fail SyntaxError { message: "there's no version {word}" }
}
