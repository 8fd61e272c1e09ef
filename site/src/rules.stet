// The settings of the simplified screen reader.
import json { Json }
import ./message { Track }

// One word's time is a whole number of milliseconds at each of these speeds.
pub table Speed | words_a_minute: Int | listener: Str {
  slowest       | 120                 | "New user"
  slow          | 150                 | "Careful"
  usual         | 200                 | "Everyday"
  brisk         | 300                 | "Practiced"
  fast          | 400                 | "Expert"
  fastest       | 600                 | "Skimming"
}

pub Speed is Json

pub fn Speed.word_time(self) -> Int {
  claim result > 0 and result * @words_a_minute == 60_000

  60_000 / @words_a_minute
}

// What a message does if it arrives while the reader is speaking.
pub table Manner | label: Str                         | interrupts: Bool {
  clears         | "Interrupts, and clears the queue" | true
  cuts_in        | "Interrupts, and keeps the queue"  | true
  goes_next      | "Jumps the queue"                  | false
  waits          | "Waits its turn"                   | false
}

pub Manner is Json

pub table Echo | label: Str {
  characters   | "Each character"
  words        | "Each word"
  silent       | "Nothing"
}

pub Echo is Json

pub type QueueLimit = Int where 1 <= it <= 5

pub data Rules is Json {
  focus: Manner = :cuts_in,
  typing: Manner = :cuts_in,
  alert: Manner = :clears,
  echo: Echo = :characters,
  protects_alerts: Bool = false,
  skips_stale: Bool = false,
  // How many routine notices may wait at once.
  queue_limit: QueueLimit? = none,
  // Whether a routine notice under a field replaces one that's still waiting there.
  keeps_latest_notice: Bool = false,
}

// No setting lets a routine notice do anything but wait.
pub fn Rules.manner(self, track: Track) -> Manner {
  match track {
    :focus => @focus
    :typing => @typing
    :notice => :waits
    :alert => @alert
  }
}

// Whether a track's messages are safe from being cut off or cleared.
pub fn Rules.protects(self, track: Track) -> Bool { @protects_alerts and track == :alert }

// These are temperaments to test against, and not copies of any real product.
pub table Preset | label: Str {
  typical        | "Typical"
  impatient      | "Impatient"
  patient        | "Patient"
}

pub fn Preset.rules(self) -> Rules {
  match self {
    :typical => Rules {}
    :impatient => Rules { focus: :clears, typing: :clears, skips_stale: true, queue_limit: 1 }
    :patient => Rules {
      focus: :goes_next,
      typing: :waits,
      alert: :goes_next,
      echo: :words,
      protects_alerts: true,
    }
  }
}
