import test_tabs { BrowserTab, css, open_tab }

with test_tabs

// When each element starts and ends by the first example's ruler, in tenths of a second.
fn drawn_times(tab: BrowserTab, selector: Str) -> List<(F64, F64)> {
  ruler = tab.bounding_box(css("#ruler"))
  scale = 150.0 / ruler.width
  tab.bounding_boxes(css(selector)).map(
    box => (((box.x - ruler.x) * scale).round(), ((box.x + box.width - ruler.x) * scale).round())
  )
}

test "a cue is drawn for as long as it lasts, and hides no other" {
  tab = open_tab("/")
  expect drawn_times(tab, ".track-focus .clip") == [(0.0, 120.0), (120.0, 150.0)]
  expect drawn_times(tab, ".track-typing .clip") == [(15.0, 30.0)]
  expect drawn_times(tab, ".track-notice .clip")
    == [(35.0, 150.0), (45.0, 65.0), (66.0, 86.0), (87.0, 117.0)]
  boxes = tab.bounding_boxes(css(".track-notice .clip"))
  expect boxes.all(box => boxes.count(other => other.overlaps(box)) == 1)
}

test "each speed's lane shows what was spoken, what waited and what was lost" {
  tab = open_tab("/")
  expect drawn_times(tab, ".speed-slow .utterance.track-notice")
    == [(35.0, 63.0), (87.0, 99.0), (99.0, 111.0)]
  expect drawn_times(tab, ".speed-slow .wait") == [(45.0, 63.0), (66.0, 87.0), (87.0, 99.0)]
  expect tab.texts(css(".utterance.stale")) == ["Finding your address"]
  expect tab.texts(css(".speed-usual .cut")) == ["Draft saved"]
  expect tab.texts(css(".loss")) == ["cut at “postcode”, 1 dropped", "cut at “saved”"]
  expect tab.texts(css(".speed small")) == ["2 lost, 1 stale", "1 lost, 0 stale", "0 lost, 0 stale"]
}

test "zooming stretches the lanes, and the playhead stays in view" {
  tab = open_tab("/")
  width = tab.bounding_box(css(".lanes")).width
  tab.click("Zoom in")
  expect tab.bounding_box(css(".lanes")).width == 2.0 * width
  expect drawn_times(tab, ".track-typing .clip") == [(15.0, 30.0)]
  tab.type("Playhead", "14000")
  expect drawn_times(tab, ".playhead") == [(140.0, 140.0)]
  frame = tab.bounding_box(css(".scroller"))
  expect frame.x < tab.bounding_box(css(".playhead")).x < frame.x + frame.width
}

test "the lanes zoom from their own width to 16 times that, in four presses" {
  tab = open_tab("/")
  width = tab.bounding_box(css(".lanes")).width
  expect tab.is_disabled("Zoom out")
  for _ in 0..4 {
    expect tab.is_enabled("Zoom in")
    tab.click("Zoom in")
  }

  expect tab.is_disabled("Zoom in") and tab.bounding_box(css(".lanes")).width == 16.0 * width
}
