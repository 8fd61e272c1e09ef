// What a screen reader is asked to say, and how that can end. All times are in milliseconds from
// the start of the timeline.
import unicode
import ./timing

// Things that happen at the same instant reach the reader in this order.
pub table Track | title: Str        | noun: Str {
  focus         | "Focus moves"     | "focus move"
  typing        | "Typing"          | "typing"
  notice        | "Routine notices" | "routine notice"
  alert         | "Urgent alerts"   | "urgent alert"
}

// A tied update, within a focus move's message. Its words are those at `start..end`, and
// `beats_before` is how long the message takes to get to them.
pub data Passage { cue: Int, start: Size, end: Size, beats_before: Int }

pub type Message {
  pub track: Track,
  pub at: Int,
  // A key that isn't echoed has no words, but it can still interrupt.
  pub readonly words: List<Text>,
  // How long the words take. It's counted once, since the run at every speed needs it.
  pub readonly beats: Int,
  // When the page stops showing what the message describes, if it ever does.
  pub stale_at: Int?,
  // The id of the cue on the timeline that it came from.
  pub cue: Int,
  // The id of the field that an update is shown under. No other message has one.
  pub field: Int?,
  pub readonly passages: List<Passage> = [],
}
  claim @beats == timing.beats_due(@words)
  claim every passage in @passages {
    passage.start <= passage.end <= @words.size
      and passage.beats_before == timing.beats_due(@words[..passage.start])
  }

pub fn Message.new(
  track: Track,
  at: Int,
  take words: List<Text>,
  stale_at: Int? = none,
  cue: Int = 0,
  field: Int? = none,
) -> Message {
  beats = timing.beats_of(words)
  Message { track, at, words, beats, stale_at, cue, field }
}

// Goes on to say the words of the update with this id.
pub fn Message.add_passage(edit self, cue: Int, take words: List<Text>) {
  (start, beats_before) = (@words.size, @beats)
  @beats += timing.beats_of(words)
  @words.append(words)
  @passages.push(Passage { cue, start, end: @words.size, beats_before })
}

pub fn Message.text(self) -> Text { @words.join(" ") }

pub fn Message.is_echo(self) -> Bool { @track == :typing and not @words.is_empty() }

// Whether it says the words of the cue with this id.
pub fn Message.reads(self, cue: Int) -> Bool {
  @cue == cue or @passages.any(passage => passage.cue == cue)
}

// How long it takes to get to the first word of a cue that it reads.
pub fn Message.beats_before(self, cue: Int) -> Int {
  passage = @passages.first_where(it => it.cue == cue) else return 0
  passage.beats_before
}

// A word without the comma or period that follows it, for quoting by itself. Two or more periods
// are part of the word.
pub fn Message.bare_word(self, position: Int) -> Text {
  // It leaves off at most a comma, or a period that stands alone, and never the whole word.
  spec written = @words[position]
  claim result == written
    or (not result.is_empty()
      and (written == result + "," or (written == result + "." and not result.ends_with("."))))

  word = @words[position]
  if word.size > 1 and word[word.size - 1] is ',' | '.' and not word.ends_with("..") {
    word.first_bytes(word.size - 1)
  } else {
    word
  }
}

test "a word is quoted without its punctuation, unless that's all there is" {
  message = Message(:focus, 0, ["name,", "."])
  expect message.bare_word(0) == "name" and message.bare_word(1) == "."
}

// A run of letters takes one beat, and in these scripts that can be a whole sentence.
pub fn Message.may_be_timed_short(self) -> Bool {
  @words.any(word => word.chars.any(character => is_in_unspaced_script(character)))
}

fn is_in_unspaced_script(character: Char) -> Bool {
  unicode.script(character) is :han | :hiragana | :katakana | :thai | :lao | :khmer | :myanmar
    | :tibetan
}

pub fn Message.is_stale(self, now: Int) -> Bool { @stale_at is some(stale_at) and stale_at <= now }

// Here and in Fate, `by` is the position of another message in the same run.
pub type Cause = cleared(by: Size) | replaced(by: Size) | out_of_date | queue_full

pub type Fate =
  | heard(from: Int, to: Int)
  // `word` is the position of the first word that wasn't finished.
  | cut(from: Int, to: Int, word: Int, by: Size)
  | dropped(at: Int, cause: Cause)

// The claims about a run are worded with these three, so each says what it means.
pub fn Fate.was_spoken(self) -> Bool {
  claim result == (self is :heard(_, _) | :cut(_, _, _, _))

  self is not :dropped(_, _)
}

// When the message stopped waiting, either to be spoken or to be dropped.
pub fn Fate.start(self) -> Int {
  claim self is :heard(time, _) | :cut(time, _, _, _) | :dropped(time, _) and result == time

  match self {
    :heard(from, _) | :cut(from, _, _, _) => from
    :dropped(at, _) => at
  }
}

pub fn Fate.end(self) -> Int {
  claim self is :heard(_, time) | :cut(_, time, _, _) | :dropped(time, _) and result == time

  match self {
    :heard(_, to) | :cut(_, to, _, _) => to
    :dropped(at, _) => at
  }
}
