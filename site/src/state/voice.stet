// Reads the followed run aloud while it plays.
import browser
import ../snapshot
import ./playback
import ./work

pub port Voice {
  say(words: Str, words_a_minute: Int)
  hush()
}

// About how fast browsers' voices speak at a rate of 1.
const natural_speed = 160.0

pub data BrowserVoice {}

pub BrowserVoice is Voice {
  fn say(self, words: Str, words_a_minute: Int) {
    if not window.supports("speechSynthesis") { return }
    utterance = SpeechSynthesisUtterance(words)
    utterance.rate = F64(words_a_minute) / natural_speed
    window.speech_synthesis.speak(utterance)
  }

  fn hush(self) {
    if window.supports("speechSynthesis") { window.speech_synthesis.cancel() }
  }
}

pub var is_on = false
var has_spoken = false
live is_audible = @is_on and playback.is_playing
live speaking = playback.now.speaking
live speed = playback.followed.speed

pub fn switch(turned_on: Bool) { @is_on = turned_on }

task read_along {
  restart on @is_audible, @speaking, @speed

  // A real voice lags a little, so it's allowed to run on into a silence.
  if @is_audible and @speaking is none { return }
  if @has_spoken { Voice.hush() }
  @has_spoken = @is_audible
  if @is_audible and @speaking is some(index) {
    words = snapshot.words_left(
      work.results.messages[index],
      playback.followed.fates[index],
      @speed.word_time(),
      playback.time,
    )
    Voice.say(words, @speed.words_a_minute)
  }
}
