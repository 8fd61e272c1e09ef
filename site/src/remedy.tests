import ./examples { Example }

fn delay_for(scenario: Scenario) -> (Int, Int)? {
  find_delay(scenario).map(cue => (cue.id, Int(cue.at)))
}

// At 150 words a minute, the error ends at 6.7 s.
expect delay_for(Example.timeout.scenario()) == (5, 6700)

// The last key is pressed at 7.05 s.
expect delay_for(Example.typing.scenario()) == (4, 7100)
expect delay_for(Example.blank.scenario()) is none

test "one required message isn't saved at the cost of another" {
  var scenario = Example.timeout.scenario()
  scenario.put_cue(Cue { id: 8, at: 8800, detail: :focus(2) })
  expect delay_for(scenario) == (5, 8800)
}
