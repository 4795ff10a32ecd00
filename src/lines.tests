// Lets a test write one crew's plan as a script's lines, with no crew's name and `;` between them.
import ./script { Action }
import ./transaction { Edit }

pub fn actions(lines: Str) -> List<Action> {
  lines.split(';').map(line => script.parse("crew {line}")?.action else panic("no line is blank"))
}

pub fn edits(lines: Str) -> List<Edit> {
  actions(lines).map(action => {
    :apply(made) = action else panic("these lines are all edits")
    copy made
  })
}
