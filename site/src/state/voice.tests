import test_tabs { css, open_tab, wait }
import ../sample_form { focus, scenario_of, street, street_and_town, street_error, typed }
import ../tabs { open_scenario }

type FakeVoice {}

FakeVoice is Voice {
  fn say(self, _words: Str, _words_a_minute: Int) {}
  fn hush(self) {}
}

test "the voice says just what's heard" with test_tabs, Voice = FakeVoice {} {
  tab = open_tab("/")
  tab.set_frame_rate(10)
  tab.click("Play")
  wait(1s)
  tab.type("Playhead", "5100")
  tab.click("Sound")
  expect Voice.say.calls.is_empty()
  tab.click("Play")
  wait(2s)
  expect Voice.say.calls.map(call => "{call.args.words_a_minute}: {call.args.words}")
    == ["150: Enter your full", "150: Your session ends in five minutes"]
  expect Voice.hush.calls.size == 1
  tab.click("Pause")
  expect Voice.hush.calls.size == 2
}

test "the voice says a focus move's hint and tied update as one message, up to its cut"
    with test_tabs, Voice = FakeVoice {} {
  cues = [street_error(:only_with_field, at: 0), focus(street, 100), typed(4600, "N")]
  tab = open_scenario(scenario_of(cues, fields: street_and_town(hint: "Like 12B Half-Acre")))
  tab.set_frame_rate(10)
  tab.type("Playhead", "0")
  tab.click("Sound")
  tab.click("Play")
  wait(4s)
  expect Voice.say.calls.map(call => call.args.words)
    == ["Street, edit text Like 12B Half-Acre Enter your"]
}

test "the browser's own voice can be turned on" with test_tabs {
  tab = open_tab("/")
  tab.click("Sound")
  tab.click("Play")
  wait(300ms)
  tab.click("Pause")
  expect tab.texts(css(".saying")) == ["Your"]
}
