// What the form shows at a given time.
import ./cue { Cue, Typing, Update }
import ./scenario { Scenario }

pub data FocusMove { cue: Int, at: Int, field: Int }
pub data Keystroke { at: Int, character: Char }

pub fn focus_moves(scenario: Scenario) -> List<FocusMove> {
  var moves = List<FocusMove>()
  for cue in scenario.cues {
    if cue.detail is :focus(field) { moves.push(FocusMove { cue: cue.id, at: cue.at, field }) }
  }

  moves.sorted_by(move => move.at)
}

// The id of the field that has the focus.
pub fn focus_at(moves: [FocusMove], time: Int) -> Int? {
  moves.last_where(move => move.at <= time)?.field
}

// When the focus next goes to a field other than that of the move at this position.
pub fn focus_leaves(moves: [FocusMove], index: Size) -> Int? {
  moves[index..].first_where(move => move.field != moves[index].field)?.at
}

pub fn keystrokes(start: Int, typing: Typing) -> List<Keystroke> {
  claim result.size == typing.keys.char_count()
  claim every position, key in result { key.at == start + position * typing.pace.key_time }

  var keys = List<Keystroke>()
  for character in typing.keys.chars {
    keys.push(Keystroke { at: start + keys.size * typing.pace.key_time, character })
  }

  keys
}

pub fn typed_text(scenario: Scenario, field: Int, time: Int) -> Text {
  moves = focus_moves(scenario)
  var keys = List<Keystroke>()
  for cue in scenario.cues {
    if cue.detail is :typing(typing) { keys.append(keystrokes(cue.at, typing)) }
  }

  keys.retain(key => key.at <= time and focus_at(moves, key.at) == field)
  keys.sorted_by(key => key.at).map(key => "{key.character}").join("")
}

// When a cue is over: the focus has left, the typing is done, or the update is off the page.
pub fn end_of(scenario: Scenario, cue: Cue) -> Int? {
  match cue.detail {
    :focus(_) => {
      moves = focus_moves(scenario)
      focus_leaves(moves, try moves.find_where(move => move.cue == cue.id))
    }
    :typing(typing) => cue.at + typing.duration()
    :update(update) => cue.at + try update.stay
  }
}

// The updates that show beside a field, or at the foot of the form if `field` is none.
pub fn updates_at(scenario: Scenario, field: Int?, time: Int) -> List<Update> {
  var updates = List<Update>()
  for cue in scenario.cues.sorted_by(it => it.at) {
    :update(update) = cue.detail else continue
    has_gone = end_of(scenario, cue) is some(end) and end <= time
    if update.field == field and cue.at <= time and not has_gone { updates.push(update) }
  }

  updates
}
