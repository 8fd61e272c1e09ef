// Where things go on the timeline.
import ./cue { Cue }
import ./form
import ./message { Fate, Message, Track }
import ./rehearsal { Rehearsal }
import ./scenario { Scenario }

// How much time the timeline shows. It grows in large steps, so that few edits change the scale.
pub fn span_of(scenario: Scenario, rehearsal: Rehearsal) -> Int {
  cue_ends = scenario.cues.map(cue => form.end_of(scenario, cue) else cue.at)
  speech_ends = rehearsal.runs.flat_map(run => run.fates.map(fate => fate.end()))
  last = (cue_ends + speech_ends).max() else 0
  max(10_000, (last + 1000).ceil_div(5000) * 5000)
}

pub fn percent(time: Int, span: Int) -> F64 { F64(time) * 100.0 / F64(span) }

// The pointer places things to the nearest multiple of this.
const grid = 50

pub fn on_grid(time: Int) -> Int { time / grid * grid }

// The time that a distance stands for, in a lane of this width. It's negative to the left.
pub fn time_across(pixels: F64, width: F64, span: Int) -> Int {
  (pixels / width * F64(span) / F64(grid)).round().to_int_clamped(-span, span) * grid
}

// The time between the ruler's marks, when this much time fits across the screen.
pub table tick_gap(visible: Int) -> Int {
  0..=7500          => 500
  7501..=20_000     => 1000
  20_001..=40_000   => 2000
  40_001..=100_000  => 5000
  100_001..=300_000 => 20_000
  else              => 120_000
}

pub fn label_of(scenario: Scenario, cue: Cue) -> Text {
  match cue.detail {
    :focus(field) => scenario.field(field).label
    :typing(typing) => typing.keys
    :update(update) => update.text
  }
}

pub data Clip { cue: Cue, end: Int, row: Int = 0 }

// A track's cues, in as many rows as it takes for none to hide another. They stay in the scenario's
// order, since an element that changes places during a drag loses the pointer.
pub fn clips(scenario: Scenario, track: Track, span: Int, shortest: Int) -> List<Clip> {
  var found = scenario.cues
    .filter(cue => cue.track() == track)
    .map(cue => Clip { cue, end: max(form.end_of(scenario, cue) else span, cue.at + shortest) })
  var row_ends = List<Int>()
  for index in List.filled_by(found.size, i => i).sorted_by(i => found[i].cue.at) {
    edit clip = found[index]
    clip.row = row_ends.find_where(end => end <= clip.cue.at) else row_ends.size
    if clip.row == row_ends.size { row_ends.push(clip.end) } else { row_ends[clip.row] = clip.end }
  }

  found
}

// What a run lost at one instant.
pub data Loss { key at: Int, cut_word: Text? = none, dropped: Int = 0 }

// Key echoes get no label, since quick typing cuts off nearly all of them.
pub fn losses(messages: [Message], fates: [Fate]) -> List<Loss> {
  var found = Map<Int, Loss>()
  for index, message in messages {
    if message.track == :typing { continue }
    match fates[index] {
      :heard(_, _) => {}
      :cut(_, at, word, _) => {
        edit loss = found.get_or_insert(at, Loss { at })
        if loss.cut_word is none { loss.cut_word = message.bare_word(word) }
      }
      :dropped(at, _) => found.get_or_insert(at, Loss { at }).dropped += 1
    }
  }

  found.values().sorted_by(loss => loss.at)
}

pub fn Loss.label(self) -> Text {
  word = @cut_word else return "{@dropped} dropped"
  if @dropped == 0 { "cut at “{word}”" } else { "cut at “{word}”, {@dropped} dropped" }
}
