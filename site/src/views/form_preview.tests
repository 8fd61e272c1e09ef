import random
import test_tabs { BoundingBox, BrowserTab, css, open_tab, wait }
import ../cue { Control, Cue, Field, Occasion, Start, Stay, Update, Wording }
import ../plain_reader { plain_fates }
import ../plain_script { plain_messages }
import ../sample_form { focus, notice, scenario_of, street }
import ../scenario { Scenario }
import ../tabs { open_scenario, store_scenario }

with test_tabs

test "notices at the foot of the form don't cover the field that has the focus" {
  tab = open_tab("/")
  tab.resize(1440, 1000)
  for _ in 0..8 { tab.click("Add routine notice") }
  expect not tab.bounding_box(css(".foot")).overlaps(tab.bounding_box(css(".has-focus")))
}

fn is_inside(inner: BoundingBox, outer: BoundingBox) -> Bool {
  outer.y <= inner.y and inner.y + inner.height <= outer.y + outer.height
}

test "in a silence, the focus and the newest notice are in sight, however full the form is" {
  set_time_limit(120s)
  var cues: List<Cue> = [focus(each(1, 3, 8), 0)]
  (notices, all_spoken) = each((2, 6000), (59, 26_000))
  for index in 0..notices { cues.push(notice(Start(100 + index * 100), "Saved")) }
  fields = List.filled_by(8, i => Field { id: i + 1, label: Wording("Box {i}") })
  tab = open_scenario(scenario_of(cues, fields: fields))
  for width in [1440, 390] {
    tab.resize(width, 1000)
    tab.type("Playhead", "0")
    tab.type("Playhead", "{all_spoken}")
    (focus, foot) = (tab.bounding_box(css(".has-focus")), tab.bounding_box(css(".foot")))
    expect is_inside(focus, tab.bounding_box(css(".sheet"))) and not focus.overlaps(foot)
    expect is_inside(tab.bounding_box(css(".foot .update:last-child")), foot)
    expect is_inside(foot, tab.bounding_box(css(".preview")))
  }
}

// The alert was added first, so it's above a notice that appears with it, whatever their tracks.
test "a focus move reads the tied updates in the order that the form shows them" {
  placed: List<(Wording, Start, Bool, Occasion)> = [
    ("Last", 2000, false, :only_with_field),
    ("Urgent", 1000, true, :only_with_field),
    ("Untied", 1000, false, :on_appearing),
    ("Routine", 1000, false, :also_with_field),
  ]
  var cues: List<Cue> = [focus(street, 2000)]
  for (text, at, is_urgent, occasion) in placed {
    update = Update { text, is_urgent, field: street, occasion }
    cues.push(Cue { id: cues.size, at, detail: :update(update) })
  }

  tab = open_scenario(scenario_of(cues))
  tab.type("Playhead", "2000")
  expect tab.texts(css(".mock-field .update")) == ["Urgent", "Untied", "Routine", "Last"]
  expect tab.texts(css(".spoken .word")) == ["Street,", "edit", "text", "Urgent", "Routine", "Last"]
}

// The focus moves at 0 s, and an error comes under the last of these text boxes at 2 s.
fn error_under_last(labels: List<Wording>, focused: Int) -> Scenario {
  scenario_of(
    [focus(focused, 0), notice(2000, "Enter a real postcode", field: labels.size)],
    fields: List.filled_by(labels.size, i => Field { id: i + 1, label: labels[i] }),
  )
}

// Starts the page afresh in a window of this size, so that the playhead is at 0 s.
fn reload_at(tab: BrowserTab, width: Int, height: Int) {
  tab.resize(width, height)
  tab.reload()
  tab.focus("Playhead")
}

fn is_in_view(tab: BrowserTab, selector: Str) -> Bool {
  is_inside(tab.bounding_box(css(selector)), tab.bounding_box(css(".sheet")))
}

test "an error under the focused field is in view while it's spoken, and afterwards" {
  tab = open_scenario(error_under_last(["Name", "Street", "Town", "Postcode"], 4))
  reload_at(tab, 1440, 900)
  for time in ["2500", "5000"] {
    tab.type("Playhead", time)
    expect is_in_view(tab, ".update") and is_in_view(tab, ".has-focus")
  }
}

fn eight_boxes() -> Scenario {
  error_under_last(List.filled_by(8, i => Wording("Box {i}")), 1)
}

test "the form goes to an error that's far from the focus and comes back, and the page stays still" {
  set_time_limit(120s)
  (width, height) = each((1440, 900), (390, 800))
  is_playing = each(false, true)
  tab = open_scenario(eight_boxes())
  reload_at(tab, width, height)
  tab.set_frame_rate(10)
  if is_playing { tab.click("Play") }
  masthead = tab.bounding_box(css(".masthead"))
  for (time, shown, hidden) in [(2500, ".update", ".has-focus"), (5000, ".has-focus", ".update")] {
    if is_playing { wait(2500ms) } else { tab.type("Playhead", "{time}") }
    expect is_in_view(tab, shown) and not is_in_view(tab, hidden)
    expect tab.bounding_box(css(".masthead")) == masthead
  }
}

test "the form can be scrolled by hand, and stays there until the playhead moves" {
  tab = open_scenario(eight_boxes())
  reload_at(tab, 1440, 900)
  tab.type("Playhead", "2500")
  expect is_in_view(tab, ".update")
  tab.scroll_by(css(".sheet"), 0.0, -1000.0)
  wait(2s)
  expect is_in_view(tab, ".has-focus") and not is_in_view(tab, ".update")
  tab.type("Playhead", "2550")
  expect is_in_view(tab, ".update")
}

// A full form whose hints and updates are of any length. Half of the updates are under its last
// field or at its foot, so that those places overflow.
fn crowded_form(seed: Int) -> Scenario {
  var draw = random.new(u64(seed))
  var fields = List<Field>(), cues = List<Cue>()
  for id in 1..=8 {
    hint = Wording.of("hint ".repeat([0, 0, 5, 80][draw.below(4)]))
    fields.push(Field { id, label: Wording("Box {id}"), control: Control.all[draw.below(3)], hint })
  }

  for id in 0..20 {
    at = Start(draw.below(160) * 50)
    field = if draw.below(2) == 0 { 8 } else { 1 + draw.below(8) }
    update = Update {
      text: Wording("Update {id} {"m".repeat([1, 1, 60, 380][draw.below(4)])}"),
      field: if draw.below(3) == 0 { none } else { field },
      stay: if draw.below(4) == 0 { Stay(2000) } else { none },
    }

    cues.push(Cue { id, at, detail: if id < 4 { :focus(field) } else { :update(update) } })
  }

  scenario_of(cues, speeds: [:fastest], fields: fields)
}

// The update whose own message the plain reader is speaking, if that's on the page.
fn spoken_update(scenario: Scenario, time: Int) -> Update? {
  messages = plain_messages(scenario)
  fates = plain_fates(messages, scenario.rules, scenario.speeds[0])
  index = try fates.find_where(fate => fate.start() <= time < fate.end())
  cue = try scenario.cue(messages[index].cue)
  :update(update) = cue.detail else return none
  if update.stay is some(stay) and cue.at + stay <= time { none } else { update }
}

// What fits has to be wholly in view, and what doesn't has to fill the view from its top. Boxes
// scroll by whole pixels.
fn shows_all_that_fits(inner: BoundingBox, outer: BoundingBox) -> Bool {
  if inner.height <= outer.height - 2.0 {
    is_inside(inner, outer)
  } else {
    (inner.y - outer.y).abs() <= 2.0
  }
}

fn expect_the_right_view(tab: BrowserTab, spoken: Update?) {
  sheet = tab.bounding_box(css(".sheet"))
  if spoken is some(update) {
    box = if update.field is none { tab.bounding_box(css(".foot")) } else { sheet }
    expect shows_all_that_fits(tab.bounding_box(css(".update", text: update.text)), box)
    if update.field is not none { return }
  } else if tab.count(css(".foot .update")) > 0 {
    newest = tab.bounding_box(css(".foot .update:last-child"))
    expect shows_all_that_fits(newest, tab.bounding_box(css(".foot")))
  }

  if tab.count(css(".has-focus")) == 0 { return }
  (control, field) =
    (tab.bounding_box(css(".has-focus")), tab.bounding_box(css(".mock-field:has(.has-focus)")))
  expect is_inside(control, sheet)

  // A label and a hint that would push the control out of view give way to it.
  is_pushed_out = control.y + control.height - field.y > sheet.height - 2.0
  expect shows_all_that_fits(field, sheet) or is_pushed_out
}

test "wherever the playhead goes in a crowded form, the spoken update shows, or else the focus" {
  set_time_limit(300s)
  (width, height, first_seed) = each((1440, 900, 0), (390, 800, 4))
  tab = open_scenario(crowded_form(first_seed))
  reload_at(tab, width, height)
  for seed in first_seed..first_seed + 4 {
    scenario = crowded_form(seed)
    store_scenario(tab, scenario)

    // The playhead jumps both ways.
    for jump in 1..=16 {
      time = jump * 3650 % 10_000
      tab.type("Playhead", "{time}")
      expect_the_right_view(tab, spoken_update(scenario, time))
    }
  }
}
