// Lemmas about the passages of a focus move.
part of script

proof fn same_ids(passages: [Passage], cues: [Cue], id: Int) {
  require passages.size == cues.size and every i, passage in passages { passage.cue == cues[i].id }
  claim passages.count(passage => passage.cue == id) == cues.count(cue => cue.id == id)
}

proof fn tied_once(scenario: Scenario, shown: [Cue], field: Int, time: Int, cue: Cue) {
  require scenario.cues.has(cue)
  require is_permutation(shown, scenario.cues.filter(other => is_on_page(other, field, time)))
  claim shown.filter(other => is_tied(other)).count(other => other.id == cue.id)
    == Int(is_tied(cue) and is_on_page(cue, field, time))

  prove every other in scenario.cues { (other.id == cue.id) == identical(other, cue) }

  tied = shown.filter(other => is_tied(other))
  prove tied.count(other => other.id == cue.id) == tied.count_of(cue)
  prove scenario.cues.count_of(cue) == 1
}

proof fn one_more_passage(
  before: Message,
  after: Message,
  opening: [Str],
  updates: [Cue],
  next: Cue,
) {
  require says_in_turn(before, opening, updates)
  require after.words == before.words + update_words(next)
  require after.passages
    == before.passages + [
      Passage {
        cue: next.id,
        start: before.words.size,
        end: after.words.size,
        beats_before: before.beats,
      },
    ]
  claim says_in_turn(after, opening, updates + [next])
}
