// What the form shows at a given time.
import ./cue { Cue, Typing }
import ./scenario { Scenario }
import ./script_promises { is_on_page }

pub data FocusMove { cue: Int, at: Int, field: Int }
pub data Keystroke { at: Int, character: Char }

pub fn focus_moves(scenario: Scenario) -> List<FocusMove> {
  var moves = List<FocusMove>()
  for cue in scenario.cues {
    if cue.detail is :focus(field) { moves.push(FocusMove { cue: cue.id, at: cue.at, field }) }
  }

  moves.sorted_by(move => move.at)
}

// The id of the field that has the focus.
pub fn focus_at(moves: [FocusMove], time: Int) -> Int? {
  moves.last_where(move => move.at <= time)?.field
}

// When the focus next goes to a field other than that of the move at this position.
pub fn focus_leaves(moves: [FocusMove], index: Size) -> Int? {
  moves[index..].first_where(move => move.field != moves[index].field)?.at
}

pub fn keystrokes(start: Int, typing: Typing) -> List<Keystroke> {
  claim result.size == typing.keys.char_count()
  claim every position, key in result { key.at == start + position * typing.pace.key_time }

  var keys = List<Keystroke>()
  for character in typing.keys.chars {
    keys.push(Keystroke { at: start + keys.size * typing.pace.key_time, character })
  }

  keys
}

pub fn typed_text(scenario: Scenario, field: Int, time: Int) -> Text {
  moves = focus_moves(scenario)
  var keys = List<Keystroke>()
  for cue in scenario.cues {
    if cue.detail is :typing(typing) { keys.append(keystrokes(cue.at, typing)) }
  }

  keys.retain(key => key.at <= time and focus_at(moves, key.at) == field)
  keys.sorted_by(key => key.at).map(key => "{key.character}").join("")
}

// When a cue is over: the focus has left, the typing is done, or the update is off the page.
pub fn end_of(scenario: Scenario, cue: Cue) -> Int? {
  match cue.detail {
    :focus(_) => {
      moves = focus_moves(scenario)
      focus_leaves(moves, try moves.find_where(move => move.cue == cue.id))
    }
    :typing(typing) => cue.at + typing.duration()
    :update(update) => cue.at + try update.stay
  }
}

// The updates that show under a field, or at the foot of the form if `field` is none, from the top
// down.
pub fn updates_at(scenario: Scenario, field: Int?, time: Int) -> List<Cue> {
  claim is_permutation(result, scenario.cues.filter(cue => is_on_page(cue, field, time)))
  claim every later in 0..result.size {
    every earlier in 0..later { result[earlier].at <= result[later].at }
  }

  scenario.cues.filter(cue => is_showing(cue, field, time)).sorted_by(cue => cue.at)
}

fn is_showing(cue: Cue, field: Int?, time: Int) -> Bool {
  cue.detail is :update(update)
    and update.field == field
    and cue.at <= time
    and not has_left(cue, time)
}

// Whether the cue is an update that has been taken off the page by this time.
pub fn has_left(cue: Cue, time: Int) -> Bool {
  cue.detail is :update(update) and update.stay is some(stay) and cue.at + stay <= time
}
