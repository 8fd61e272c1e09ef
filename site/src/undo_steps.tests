import ./cue { Wording }
import ./sample_form { scenario_of }

fn titled(title: Wording) -> Scenario { Scenario { ..scenario_of([]), title } }

// Changes the title from "A" to each of these in turn, and gives those that Undo goes back through.
fn titles_undone(changes: List<(Wording, Burst?)>) -> List<Text> {
  var steps = UndoSteps(), scenario = titled("A"), titles = List<Text>()
  for (title, burst) in changes {
    steps.record(scenario, titled(title), burst)
    scenario = titled(title)
  }

  while steps.undo(edit scenario) { titles.push(scenario.title) }
  titles
}

const in_title = Burst.in_box("title")

test "changes in a row are one step only if they belong to one burst" {
  expect titles_undone([("B", in_title), ("C", in_title)]) == ["A"]
  expect titles_undone([("B", none), ("C", none)]) == ["B", "A"]
  expect titles_undone([("B", in_title), ("C", Burst.arrow("title"))]) == ["B", "A"]
  expect titles_undone([("B", in_title), ("C", none), ("D", in_title)]) == ["C", "B", "A"]
}

test "a burst that ends up where it began leaves nothing to undo" {
  expect titles_undone([("B", none), ("C", in_title), ("B", in_title)]) == ["A"]
}
