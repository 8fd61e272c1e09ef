import json
import test_tabs { BrowserTab, css, open_blank_tab, open_tab }
import ../cue { Grip }
import ../examples { Example }
import ../scenario { Scenario }
import ../tabs { store_scenario }

with test_tabs

test "blank words and impossible times are refused, and don't reach the next cue" {
  tab = open_tab("/")
  tab.click(css("#cue-3"))
  tab.type("Happens at, in seconds", "500")
  expect tab.is_visible("Enter a number from 0 s to 120 s.")
  tab.type("Words", "  ")
  expect tab.value("Happens at, in seconds") == "3.5"
  expect tab.attribute("Words", "aria-invalid") == "true"
  tab.click(css("#cue-4"))
  expect tab.value("Words") == "Draft saved" and tab.is_disabled("Undo")
}

test "no keys are refused, and one space is accepted" {
  tab = open_tab("/")
  tab.click("N19, at 1.5 s")
  tab.type("Keys", "")
  expect tab.attribute("Keys", "aria-invalid") == "true" and tab.is_visible("N19, at 1.5 s")
  tab.press("space")
  expect tab.attribute("Keys", "aria-invalid") == "false"
  tab.click("Show typing")
  expect tab.texts(css(".report .message.track-typing")) == ["space"]
  expect tab.texts(css("tr:has(.track-typing) .sent")) == ["1.5 s"]
}

test "one letter too many doesn't erase the words that were typed before it" {
  longest = "Enter your postcode ".repeat(19) + "Enter your full name"
  tab = open_tab("/")
  tab.click(css("#cue-4"))
  tab.type("Words", "")
  tab.paste("Words", longest)
  tab.press("s")
  expect tab.attribute("Words", "aria-invalid") == "true"
  tab.click(css("#cue-3"))
  tab.click(css("#cue-4"))
  expect tab.value("Words") == longest
}

test "every text field keeps what fits, in any alphabet, through a reload" {
  set_time_limit(120s)
  (opener, field, room) = each(
    (css("#cue-4"), "Words", 400),
    (css("#cue-2"), "Keys", 60),
    ("Form", "Title", 400),
    ("Form", "Label 1", 400),
    ("Form", "Hint 1", 400),
  )
  letter = each("a", "क")
  fits = letter.repeat(room / letter.size)
  tab = open_tab("/")
  tab.click(opener)
  tab.type(field, "")
  tab.paste(field, fits)
  tab.paste(field, letter)
  expect tab.attribute(field, "aria-invalid") == "true"
  tab.reload()
  tab.click(opener)
  expect tab.value(field) == fits
}

const time_box = "Happens at, in seconds"
const stay_box = "On the page for, in seconds"

// "Draft saved" is picked. It comes at 4.5 s, and stays for 2 s.
fn open_on_a_tablet() -> BrowserTab {
  tab = open_blank_tab()
  tab.add_touch_screen()
  tab.visit("/")
  tab.resize(1440, 1000)
  tab.tap(css("#cue-4"))
  tab
}

// Unlike the mouse, a finger that drags leaves the focus where it was.
fn swipe(tab: BrowserTab, selector: Str, seconds: F64) {
  (ruler, box) = (tab.bounding_box(css("#ruler")), tab.bounding_box(css(selector)))
  tab.finger_down(css(selector), 4.0, 8.0)
  tab.finger_move(
    css("#ruler"),
    box.x + 4.0 - ruler.x + seconds * ruler.width / 15.0,
    box.y + 8.0 - ruler.y,
  )
  tab.finger_up()
}

test "after a drag by touch, the box that was typed in has the new time, and starts from that" {
  tab = open_on_a_tablet()
  tab.type(time_box, "5")
  swipe(tab, "#cue-4", 3.0)
  expect tab.value(time_box) == "8" and tab.is_focused(time_box)
  tab.press("backspace")
  expect tab.value(time_box) == "" and tab.is_visible("Draft saved, at 8 s")

  tab.type(stay_box, "3")
  swipe(tab, "#cue-4 .grip", 2.0)
  expect tab.value(stay_box) == "5"
}

// The ways that a number can change while its box keeps the focus.
type Meddling = drag | drag_and_back | undo | other_tab

fn saved_scenario(tab: BrowserTab) -> Scenario {
  json.try_decode<Scenario>(tab.stored(:local, "scenario") else "") else panic("it's been saved")
}

fn saved_number(tab: BrowserTab, grip: Grip) -> Int? {
  cue = try saved_scenario(tab).cue(4)
  if grip == :end and cue.detail is :update(update) { try update.stay } else { cue.at }
}

fn meddle(tab: BrowserTab, grip: Grip, handle: Str, meddling: Meddling) {
  match meddling {
    :drag => swipe(tab, handle, 2.0)
    :drag_and_back => for seconds in [2.0, -2.0] { swipe(tab, handle, seconds) }

    // In some browsers, pressing a button doesn't give it the focus.
    :undo => tab.fire_event("Undo", "click")
    :other_tab => {
      var scenario = saved_scenario(tab)
      scenario.put_cue(scenario.cues[3].shifted(grip, 2000))
      store_scenario(tab, scenario)
    }
  }
}

test "whatever was typed, a box shows a number that's changed some other way, and starts from it" {
  set_time_limit(300s)
  (box, grip, handle) = each((time_box, Grip.whole, "#cue-4"), (stay_box, Grip.end, "#cue-4 .grip"))
  tab = open_on_a_tablet()
  for typed in ["3", "3,50", "500", ""] {
    for meddling in Meddling.all {
      // This gives Undo a change to take back, even if what's typed is refused.
      store_scenario(tab, Example.timeout.scenario())
      tab.click(css("#cue-4"))
      swipe(tab, handle, 0.5)
      tab.type(box, typed)
      expect tab.value(box) == typed

      meddle(tab, grip, handle, meddling)
      number = saved_number(tab, grip)
      expect tab.value(box).to_float() == number.map(time => F64(time) / 1000.0)
      expect tab.is_focused(box) and tab.attribute(box, "aria-invalid") == "false"
      tab.type(box, "")
      expect saved_number(tab, grip) == number
    }
  }
}
