import json
import test_tabs { BoundingBox, BrowserTab, css, open_tab, wait }
import ../address_form { address_form, focus, postcode }
import ../cue { Cue, Field, Occasion, Start, Update, Wording }
import ../examples { Example }
import ../rules { Rules }
import ../scenario { Scenario }

with test_tabs

test "notices at the foot of the form don't cover the field that has the focus" {
  tab = open_tab("/")
  tab.resize(1440, 1000)
  for _ in 0..8 { tab.click("Add routine notice") }
  expect not tab.bounding_box(css(".banners")).overlaps(tab.bounding_box(css(".has-focus")))
}

fn is_inside(inner: BoundingBox, outer: BoundingBox) -> Bool {
  outer.y <= inner.y and inner.y + inner.height <= outer.y + outer.height
}

test "the focus and the newest notice are both in sight, however full the form is" {
  set_time_limit(120s)
  var scenario = Example.blank.scenario()
  for _ in 0..6 { scenario.add_field() }
  _ = scenario.add_cue(0, :focus(each(1, 3, 8)))
  for index in 0..each(2, 59) {
    _ = scenario.add_cue(Start(100 + index * 100), :update(Update { text: "Saved" }))
  }

  tab = open_tab("/")
  tab.store(:local, "scenario", json.encode(scenario))
  for width in [1440, 390] {
    tab.resize(width, 1000)
    tab.type("Playhead", "0")
    tab.type("Playhead", "6000")
    (focus, banners) = (tab.bounding_box(css(".has-focus")), tab.bounding_box(css(".banners")))
    expect is_inside(focus, tab.bounding_box(css(".sheet"))) and not focus.overlaps(banners)
    expect is_inside(tab.bounding_box(css(".banners .update:last-child")), banners)
    expect is_inside(banners, tab.bounding_box(css(".preview")))
  }
}

// The alert was added first, so it's above a notice that appears with it, whatever their tracks.
test "a focus move reads the tied updates in the order that the form shows them" {
  placed: List<(Wording, Start, Bool, Occasion)> = [
    ("Last", 2000, false, :only_with_field),
    ("Urgent", 1000, true, :only_with_field),
    ("Untied", 1000, false, :on_appearing),
    ("Routine", 1000, false, :also_with_field),
  ]
  var cues: List<Cue> = [focus(postcode, 2000)]
  for (text, at, is_urgent, occasion) in placed {
    update = Update { text, is_urgent, field: postcode, occasion }
    cues.push(Cue { id: cues.size, at, detail: :update(update) })
  }

  tab = open_tab("/")
  tab.store(:local, "scenario", json.encode(address_form(cues)))
  tab.type("Playhead", "2000")
  expect tab.texts(css(".mock-field .update")) == ["Urgent", "Untied", "Routine", "Last"]
  expect tab.texts(css(".spoken .word"))
    == ["Postcode,", "edit", "text", "Urgent", "Routine", "Last"]
}

// The focus moves at 0 s, and an error comes under the last of these text boxes at 2 s.
fn error_under_last(labels: List<Wording>, focused: Int) -> Scenario {
  error = Update { text: "Enter a real postcode", field: labels.size }
  Scenario {
    title: "Address",
    fields: List.filled_by(labels.size, i => Field { id: i + 1, label: labels[i] }),
    cues: [focus(focused, 0), Cue { id: 1, at: 2000, detail: :update(error) }],
    rules: Rules {},
    speeds: [:slow],
  }
}

fn open_at(width: Int, height: Int, scenario: Scenario) -> BrowserTab {
  tab = open_tab("/")
  tab.resize(width, height)
  tab.store(:local, "scenario", json.encode(scenario))
  tab.reload()
  tab.focus("Playhead")
  tab
}

fn is_in_view(tab: BrowserTab, selector: Str) -> Bool {
  is_inside(tab.bounding_box(css(selector)), tab.bounding_box(css(".sheet")))
}

test "an error under the focused field is in view while it's spoken, and afterwards" {
  tab = open_at(1440, 900, error_under_last(["Name", "Street", "Town", "Postcode"], 4))
  for time in ["2500", "5000"] {
    tab.type("Playhead", time)
    expect is_in_view(tab, ".update") and is_in_view(tab, ".has-focus")
  }
}

fn eight_boxes() -> Scenario {
  error_under_last(List.filled_by(8, i => Wording("Box {i}")), 1)
}

test "the form goes to an error that's far from the focus and comes back, and the page stays still" {
  set_time_limit(120s)
  (width, height) = each((1440, 900), (390, 800))
  is_playing = each(false, true)
  tab = open_at(width, height, eight_boxes())
  tab.set_frame_rate(10)
  if is_playing { tab.click("Play") }
  masthead = tab.bounding_box(css(".masthead"))
  for (time, shown, hidden) in [(2500, ".update", ".has-focus"), (5000, ".has-focus", ".update")] {
    if is_playing { wait(2500ms) } else { tab.type("Playhead", "{time}") }
    expect is_in_view(tab, shown) and not is_in_view(tab, hidden)
    expect tab.bounding_box(css(".masthead")) == masthead
  }
}

test "the form can be scrolled by hand, and stays there until the playhead moves" {
  tab = open_at(1440, 900, eight_boxes())
  tab.type("Playhead", "2500")
  expect is_in_view(tab, ".update")
  tab.scroll_by(css(".sheet"), 0.0, -1000.0)
  wait(2s)
  expect is_in_view(tab, ".has-focus") and not is_in_view(tab, ".update")
  tab.type("Playhead", "2550")
  expect is_in_view(tab, ".update")
}
