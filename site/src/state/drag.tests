import json
import test_tabs { BrowserTab, css, open_blank_tab, open_tab }
import ../examples { Example }
import ../scenario { Scenario }
import ../tabs { store_scenario }

with test_tabs

// Presses on an element and moves by a number of seconds, without letting go.
fn pull(tab: BrowserTab, selector: Str, seconds: F64) {
  tab.resize(1440, 1000)
  (ruler, box) = (tab.bounding_box(css("#ruler")), tab.bounding_box(css(selector)))
  tab.point_at(css(selector), 4.0, 8.0)
  tab.pointer_down()
  tab.point_at(css("#ruler"), box.x + 4.0 - ruler.x + seconds * ruler.width / 15.0, 8.0)
}

test "the verdict follows a drag, which is one step to undo" {
  tab = open_tab("/")
  pull(tab, "#cue-5", 0.4)
  expect tab.is_visible("Passing: 2 of 2 required messages")
  tab.pointer_up()
  expect tab.value("Happens at, in seconds") == "6.7"
  tab.click("Undo")
  expect tab.value("Happens at, in seconds") == "6.3" and tab.is_disabled("Undo")
}

test "Escape abandons a drag" {
  tab = open_tab("/")
  pull(tab, "#cue-5", 2.0)
  tab.press("escape")
  tab.point_at(css("#ruler"), 20.0, 8.0)
  tab.pointer_up()
  expect tab.value("Happens at, in seconds") == "6.3" and tab.is_disabled("Undo")
}

test "a cue that's deleted during a drag comes back where it was" {
  tab = open_tab("/")
  pull(tab, "#cue-5", 2.0)
  tab.press("delete")
  tab.pointer_up()
  expect tab.count(css("#cue-5")) == 0
  tab.click("Undo")
  tab.point_at(css("#cue-5"), 60.0, 8.0)
  expect tab.value("Happens at, in seconds") == "6.3"
}

test "dragging an update's end changes how long it stays" {
  tab = open_tab("/")
  pull(tab, "#cue-6 .grip", 1.0)
  tab.pointer_up()
  expect tab.value("On the page for, in seconds") == "3"
  expect tab.value("Happens at, in seconds") == "6.6"
}

test "the arrow keys move a cue, but not before the start" {
  tab = open_tab("/")
  tab.press_in(css("#cue-2"), "right")
  tab.press("shift+left")
  expect tab.value("Happens at, in seconds") == "0.6"
  tab.press("shift+left")
  expect tab.value("Happens at, in seconds") == "0"
  tab.press("ctrl+z")
  expect tab.value("Happens at, in seconds") == "0.6"
}

test "Undo during a drag can take away the held cue's field" {
  tab = open_tab("/")
  tab.click("Start from")
  tab.click("Typing straight past an error")
  pull(tab, "#cue-6", 1.0)
  tab.press("ctrl+z")
  tab.pointer_up()
  expect tab.is_visible("Failing: 1 of 2 required messages")
  expect tab.value("Happens at, in seconds") == "6.6"
}

const time_box = "Happens at, in seconds"
const stay_box = "On the page for, in seconds"

// "Draft saved" is picked. It comes at 4.5 s, and stays for 2 s.
fn open_on_a_tablet() -> BrowserTab {
  tab = open_blank_tab()
  tab.add_touch_screen()
  tab.visit("/")
  tab.resize(1440, 1000)
  tab.tap(css("#cue-4"))
  tab
}

// Unlike the mouse, a finger that drags leaves the focus where it was.
fn swipe(tab: BrowserTab, selector: Str, seconds: F64) {
  (ruler, box) = (tab.bounding_box(css("#ruler")), tab.bounding_box(css(selector)))
  tab.finger_down(css(selector), 4.0, 8.0)
  tab.finger_move(
    css("#ruler"),
    box.x + 4.0 - ruler.x + seconds * ruler.width / 15.0,
    box.y + 8.0 - ruler.y,
  )
  tab.finger_up()
}

test "after a drag by touch, the box that was typed in has the new time, and starts from that" {
  tab = open_on_a_tablet()
  tab.type(time_box, "5")
  swipe(tab, "#cue-4", 3.0)
  expect tab.value(time_box) == "8" and tab.is_focused(time_box)
  tab.press("backspace")
  expect tab.value(time_box) == "" and tab.is_visible("Draft saved, at 8 s")

  tab.type(stay_box, "3")
  swipe(tab, "#cue-4 .grip", 2.0)
  expect tab.value(stay_box) == "5"
}

// The ways that a number can change while its box keeps the focus.
type Meddling = drag | drag_and_back | undo | other_tab

fn saved_scenario(tab: BrowserTab) -> Scenario {
  json.try_decode<Scenario>(tab.stored(:local, "scenario") else "") else panic("it's been saved")
}

fn saved_number(tab: BrowserTab, grip: Grip) -> Int? {
  cue = try saved_scenario(tab).cue(4)
  if grip == :end and cue.detail is :update(update) { try update.stay } else { cue.at }
}

fn meddle(tab: BrowserTab, grip: Grip, handle: Str, meddling: Meddling) {
  match meddling {
    :drag => swipe(tab, handle, 2.0)
    :drag_and_back => for seconds in [2.0, -2.0] { swipe(tab, handle, seconds) }

    // In some browsers, pressing a button doesn't give it the focus.
    :undo => tab.fire_event("Undo", "click")
    :other_tab => {
      var scenario = saved_scenario(tab)
      scenario.put_cue(scenario.cues[3].shifted(grip, 2000))
      store_scenario(tab, scenario)
    }
  }
}

test "whatever was typed, a box shows a number that's changed some other way, and starts from it" {
  set_time_limit(120s)
  (box, grip, handle) = each((time_box, Grip.whole, "#cue-4"), (stay_box, Grip.end, "#cue-4 .grip"))
  tab = open_on_a_tablet()
  for typed in ["3", "3,50", "500", ""] {
    for meddling in Meddling.all {
      // This gives Undo a change to take back, even if what's typed is refused.
      store_scenario(tab, Example.timeout.scenario())
      tab.click(css("#cue-4"))
      swipe(tab, handle, 0.5)
      tab.type(box, typed)
      expect tab.value(box) == typed

      meddle(tab, grip, handle, meddling)
      number = saved_number(tab, grip)
      expect tab.value(box).to_float() == number.map(time => F64(time) / 1000.0)
      expect tab.is_focused(box) and tab.attribute(box, "aria-invalid") == "false"
      tab.type(box, "")
      expect saved_number(tab, grip) == number
    }
  }
}
