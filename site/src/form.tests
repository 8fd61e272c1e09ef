import ./examples { Example }
import ./layout

test "keys go to the field that has the focus as each is pressed" {
  var scenario = Example.typing.scenario()
  scenario.put_cue(Cue { id: 3, at: 2550, detail: :focus(2) })
  expect typed_text(scenario, 1, 2049) == "5"
  expect typed_text(scenario, 1, 9000) == "533"
  expect typed_text(scenario, 2, 6050) == "8012Ok"
}

fn at_foot(time: Int) -> List<Text> {
  updates_at(Example.timeout.scenario(), none, time)
    .map(cue => layout.label_of(Example.timeout.scenario(), cue))
}

expect at_foot(4499) == []
expect at_foot(4500) == ["Draft saved"]
expect at_foot(6499) == ["Draft saved", "Your session ends in five minutes"]
expect at_foot(6500) == ["Your session ends in five minutes"]

test "focusing the same field again isn't leaving it" {
  var scenario = Example.timeout.scenario()
  _ = scenario.add_cue(500, :focus(1))
  expect end_of(scenario, scenario.cues[0]) == 12_000
}
