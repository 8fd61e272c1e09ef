import json
import test_tabs { BoundingBox, css, open_tab }
import ../address_form { address_form, focus, postcode }
import ../cue { Cue, Occasion, Start, Update, Wording }
import ../examples { Example }

with test_tabs

test "notices at the foot of the form don't cover the field that has the focus" {
  tab = open_tab("/")
  tab.resize(1440, 1000)
  for _ in 0..8 { tab.click("Add routine notice") }
  expect not tab.bounding_box(css(".banners")).overlaps(tab.bounding_box(css(".has-focus")))
}

fn is_inside(inner: BoundingBox, outer: BoundingBox) -> Bool {
  outer.y <= inner.y and inner.y + inner.height <= outer.y + outer.height
}

test "the focus and the newest notice are both in sight, however full the form is" {
  set_time_limit(120s)
  var scenario = Example.blank.scenario()
  for _ in 0..6 { scenario.add_field() }
  _ = scenario.add_cue(0, :focus(each(1, 3, 8)))
  for index in 0..each(2, 59) {
    _ = scenario.add_cue(Start(100 + index * 100), :update(Update { text: "Saved" }))
  }

  tab = open_tab("/")
  tab.store(:local, "scenario", json.encode(scenario))
  for width in [1440, 390] {
    tab.resize(width, 1000)
    tab.type("Playhead", "0")
    tab.type("Playhead", "6000")
    (focus, banners) = (tab.bounding_box(css(".has-focus")), tab.bounding_box(css(".banners")))
    expect is_inside(focus, tab.bounding_box(css(".sheet"))) and not focus.overlaps(banners)
    expect is_inside(tab.bounding_box(css(".banners .update:last-child")), banners)
    expect is_inside(banners, tab.bounding_box(css(".preview")))
  }
}

// The alert was added first, so it's above a notice that appears with it, whatever their tracks.
test "a focus move reads the tied updates in the order that the form shows them" {
  placed: List<(Wording, Start, Bool, Occasion)> = [
    ("Last", 2000, false, :only_with_field),
    ("Urgent", 1000, true, :only_with_field),
    ("Untied", 1000, false, :on_appearing),
    ("Routine", 1000, false, :also_with_field),
  ]
  var cues: List<Cue> = [focus(postcode, 2000)]
  for (text, at, is_urgent, occasion) in placed {
    update = Update { text, is_urgent, field: postcode, occasion }
    cues.push(Cue { id: cues.size, at, detail: :update(update) })
  }

  tab = open_tab("/")
  tab.store(:local, "scenario", json.encode(address_form(cues)))
  tab.type("Playhead", "2000")
  expect tab.texts(css(".mock-field .update")) == ["Urgent", "Untied", "Routine", "Last"]
  expect tab.texts(css(".spoken .word"))
    == ["Postcode,", "edit", "text", "Urgent", "Routine", "Last"]
}
