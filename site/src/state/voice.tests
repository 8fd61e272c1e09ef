import test_tabs { open_tab, wait }

type FakeVoice {}

FakeVoice is Voice {
  fn say(self, _words: Str, _words_a_minute: Int) {}
  fn hush(self) {}
}

test "the voice says just what's heard" with test_tabs, Voice = FakeVoice {} {
  tab = open_tab("/")
  tab.set_frame_rate(10)
  tab.click("Play")
  wait(1s)
  tab.type("Playhead", "5100")
  tab.click("Sound")
  expect Voice.say.calls.is_empty()
  tab.click("Play")
  wait(2s)
  expect Voice.say.calls.map(call => "{call.args.words_a_minute}: {call.args.words}")
    == ["150: Enter your full", "150: Your session ends in five minutes"]
  expect Voice.hush.calls.size == 1
  tab.click("Pause")
  expect Voice.hush.calls.size == 2
}
