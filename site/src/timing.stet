// How long words take to say. A beat is the time of one plain word, at whatever speed is chosen.
import unicode

// Each digit takes a beat, and so does each unbroken run of letters.
fn beats_in(word: Str) -> Int {
  claim result == beats_due_to(word)

  var beats = 0, is_in_run = false
  spec var said = List<Char>()
  for character in word.chars {
    invariant said + without_apostrophes(_rest) == without_apostrophes(word)
    invariant beats == digits_and_runs(said)
    invariant is_in_run == (said.size > 0 and counts_as_letter(said[said.size - 1]))

    if character is '\'' | '’' { continue }
    is_letter = unicode.is_letter(character) or unicode.mark_category(character) is not none
    if unicode.is_digit(character) or (is_letter and not is_in_run) { beats += 1 }
    is_in_run = is_letter
    proof one_more(said, character)
    spec said = said + [character]
  }

  max(1, beats)
}

pub fn beats_of(words: [Text]) -> Int {
  claim result == beats_due(words)

  var beats = 0
  for word in words { beats += beats_in(word) }
  beats
}

// How many of the words have had all their time after this many beats.
pub fn words_finished(words: [Text], beats: Int) -> Size {
  claim result <= words.size
  claim if beats >= 0 { beats_due(words[..result]) <= beats }
  claim if result < words.size { beats < beats_due(words[..result + 1]) }

  var needed = 0
  for position, word in words {
    invariant needed == beats_due(words[..position]) and if beats >= 0 { needed <= beats }

    needed += beats_in(word)
    if needed > beats { return position }
  }

  words.size
}

// The rest of this file is the rule in README.md, for claims to be worded with. It isn't built.
pub spec fn beats_due(words: [Text]) -> Int { words.sum(word => beats_due_to(word)) }

spec fn beats_due_to(word: Str) -> Int {
  opaque

  claim result >= 1

  max(1, digits_and_runs(without_apostrophes(word)))
}

spec fn without_apostrophes(word: Str) -> [Char] {
  word.chars.list().filter(character => character != '\'' and character != '’')
}

spec fn digits_and_runs(said: [Char]) -> Int {
  opaque
  range_list(0, said.size).count(i => unicode.is_digit(said[i]) or begins_run(said, i))
}

spec fn begins_run(said: [Char], index: Int) -> Bool {
  require 0 <= index < said.size

  counts_as_letter(said[index]) and (index == 0 or not counts_as_letter(said[index - 1]))
}

spec fn counts_as_letter(character: Char) -> Bool {
  unicode.is_letter(character) or unicode.mark_category(character) is not none
}

proof fn one_more(said: [Char], next: Char) {
  claim digits_and_runs(said + [next])
    == digits_and_runs(said) + Int(unicode.is_digit(next) or begins_run(said + [next], said.size))
}
