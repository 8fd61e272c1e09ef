import test_tabs { BrowserTab, becomes_true, css, open_tab }
import ../cue { Cue, Field, Occasion, Update, Wording }
import ../examples { Example }
import ../rules { Preset, Rules }
import ../sample_form {
  answers_saved, focus, four, interrupted_alert, leave_and_return, nine, notice, required,
  scenario_of, session_alert, street, street_advice, street_and_town, street_error, typed, urgent,
}
import ../tabs { open_scenario, store_scenario }

with test_tabs

fn verdict_in(tab: BrowserTab) -> List<Text> { tab.texts(css(".verdict :is(strong, p)")) }

test "the verdict names the message, the speed, the word and the cause" {
  tab = open_tab("/")
  expect tab.is_visible("Failing: 1 of 2 required messages")
  expect tab.texts(css(".verdict q")) == ["There is a problem. Enter your full postcode"]
  expect tab.has_text(
    css(".verdict"),
    "at 150 wpm. Cut off at “postcode”: word 8 of 8, by the urgent alert at 6.3 s.",
  )
  tab.click("Back to the start")
  tab.click("Show me")
  expect tab.texts(css(".saying")) == ["full"]
}

test "a long message in Chinese doesn't pass without a warning" {
  tab = open_tab("/")
  tab.click(css("#cue-3"))
  tab.type("Words", "")
  tab.paste("Words", "您填写的内容有问题。请输入完整的邮政编码，然后再按继续按钮。")
  expect tab.has_text(css(".verdict"), "Don’t rely on this verdict")
}

test "the verdict warns exactly of languages without spaces, wherever they're spoken" {
  set_time_limit(120s)
  tab = open_tab("/")
  samples: List<(Wording, Bool)> = [
    ("請輸入郵遞區號", true),
    ("もういちどおためしください", true),
    ("パスポートナンバー", true),
    ("กรุณากรอกรหัสไปรษณีย์", true),
    ("ກະລຸນາໃສ່ລະຫັດ", true),
    ("សូមបញ្ចូលលេខកូដ", true),
    ("ကုဒ်ထည့်ပါ", true),
    ("ཨང་གྲངས་བླུགས", true),
    ("Error: 请输入邮编", true),
    ("Entrez le code postal", false),
    ("Введите индекс", false),
    ("أدخل الرمز البريدي", false),
    ("पिन कोड डालें", false),
    ("우편 번호를 입력하세요", false),
  ]

  // Neither is required, but either can hold up a message that is.
  is_label = each(false, true)
  for (text, is_unspaced) in samples {
    var scenario = Example.timeout.scenario()
    if is_label {
      scenario.put_field(Field { id: 1, label: text })
    } else {
      scenario.put_cue(Cue { id: 4, at: 4500, detail: :update(Update { text }) })
    }

    store_scenario(tab, scenario)
    expect tab.has_text(css(".verdict"), "Don’t rely on this verdict") == is_unspaced
  }
}

test "the warning gives the time that the message really gets" {
  scenario = scenario_of(interrupted_alert("请拨打12345，然后等待。", 5000))
  tab = open_scenario(scenario)
  expect tab.has_text(css(".caveat"), "“请拨打12345，然后等待。” is timed as just 7 words.")
}

const all_spoken = "Every required word is spoken at every chosen speed."

const relies = "relies on a focus move, and a visitor may never return to its field."

test "a passing verdict says if it relies on a focus move, or on a reading that's stale" {
  tab = open_scenario(scenario_of(leave_and_return(:also_with_field), speeds: [:slow, :fast]))
  passing = "Passing: 1 of 1 required message"
  expect verdict_in(tab) == [passing, "{all_spoken} “Enter your full address” {relies}"]

  for (occasion, text) in [
    (
      Occasion.only_with_field,
      "{all_spoken} “Enter your full address” {relies} But “Enter your full address” can be stale by then.",
    ),
    (Occasion.also_with_field, Text(all_spoken)),
  ] {
    cues = [street_error(occasion, stay: 5000), session_alert(4000), focus(street, 5000)]
    store_scenario(tab, scenario_of(cues, rules: Preset.patient.rules()))
    expect verdict_in(tab) == [passing, text]
  }
}

test "a failure is explained by its last reading, which Show me goes to" {
  tab = open_scenario(scenario_of(leave_and_return(:also_with_field) + [typed(7700, "N")]))
  opening = "Enter your full address at 150 wpm, with the focus move at 5 s."
  expect verdict_in(tab)[1]
    == "{opening} Cut off at “address”: word 7 of 7, by the typing at 7.7 s."
  tab.click("Show me")
  expect tab.texts(css(".clock")) == ["7.65 s"] and tab.texts(css(".saying")) == ["address"]

  cues = leave_and_return(:also_with_field) + [typed(7800, "N")]
  store_scenario(tab, scenario_of(cues, fields: street_and_town(hint: "Like 12B Half-Acre")))
  expect verdict_in(tab)[1]
    == "{opening} Cut off at “Half-Acre”: word 6 of 10, by the typing at 7.8 s."
}

test "updates that share a focus move are judged apart" {
  cues = [
    street_error(:only_with_field),
    street_advice(:only_with_field),
    required(focus(street, 5000)),
    typed(8200, "N"),
  ]
  expect verdict_in(open_scenario(scenario_of(cues))) == [
    "Failing: 2 of 3 required messages",
    "Use capital letters at 150 wpm, with the focus move at 5 s. Cut off at “capital”: word 9 of 10, by the typing at 8.2 s.",
  ]
}

test "an update with no reading is never read, and Show me goes to where it appears" {
  cues = [street_error(:only_with_field, at: 5100), focus(street, 5000)]
  tab = open_scenario(scenario_of(cues))
  expect verdict_in(tab) == [
    "Failing: 1 of 1 required message",
    "Enter your full address. Never read: no focus move reaches its field while it’s on the page.",
  ]
  tab.click("Show me")
  expect tab.texts(css(".clock")) == ["5.10 s"]
}

test "the example with a tie passes only because of it" {
  tab = open_tab("/")
  tab.click("Start from")
  tab.click("An error that's read again with its field")
  expect verdict_in(tab)
    == ["Passing: 1 of 1 required message", "{all_spoken} “Enter your full postcode” {relies}"]
  tab.click(css("#cue-4"))
  tab.type("Read", "When it appears")
  expect tab.has_text(
    css(".verdict"),
    "at 150 wpm. Cut off at “your”: word 2 of 4, by the typing at 7.3 s.",
  )
}

test "a cut quotes a word that ends in dots whole, wherever it's named" {
  (text, quoted) = each(
    (Wording("Saving..."), "“Saving...”"),
    (Wording("Saving."), "“Saving”"),
    (Wording("Saving,"), "“Saving”"),
  )
  cues = [required(notice(0, text)), urgent(notice(200, "Time is up"))]
  tab = open_scenario(scenario_of(cues))
  expect verdict_in(tab)[1]
    == "{text} at 150 wpm. Cut off at {quoted}: word 1 of 1, by the urgent alert at 0.2 s."
  expect tab.texts(css(".report .is-cut")) == ["Cut off at {quoted}"]
  expect tab.texts(css(".loss")) == ["cut at {quoted}"]
  tab.click(css("#cue-0"))
  expect tab.texts(css(".endings .is-cut")) == ["Cut off at {quoted}"]
  tab.type("Playhead", "100")
  expect tab.texts(css(".now .is-cut")) == ["Will be cut off at {quoted}"]
  tab.type("Playhead", "300")
  expect tab.texts(css(".past .is-cut")) == ["Cut off at {quoted}"]
}

test "a required message that finishes stale passes, with a warning" {
  tab = open_tab("/")
  tab.click("Patient")
  expect tab.count(css(".verdict .is-stale")) == 0
  tab.click(css("#cue-6"))
  tab.click("Required: it must be heard in full")
  expect tab.is_visible("Passing: 3 of 3 required messages")
  expect tab.texts(css(".verdict .is-stale"))
    == ["But “Finding your address” can be stale by then."]
}

test "a phone number that there's no time to hear out fails, until it's delayed" {
  scenario =
    scenario_of(interrupted_alert("Call 03001234567 today", 1500), speeds: [:slow, :fastest])
  tab = open_scenario(scenario)
  expect tab.is_visible("Failing: 1 of 1 required message")
  expect tab.has_text(css(".verdict"), "at 150 wpm. Cut off at “03001234567”: word 2 of 3,")
  expect tab.texts(css(".loss")) == ["cut at “03001234567”"]
  expect tab.texts(css(".at-fastest .outcome")) == ["Heard", "Heard"]
  tab.click("Try a delay")
  expect becomes_true(1s, () => tab.is_visible("Passing: 1 of 1 required message"))
  expect tab.has_text(css(".toast"), "now comes 1.5 s later.")
}

// The slow reader is still on the first notice when the focus moves, so the second is safe in the
// queue.
test "a message that's heard at a slow speed and lost at a fast one fails, and is shown there" {
  cues = [
    notice(0, "Your answers are saved"),
    required(notice(100, "Enter your full postcode")),
    focus(street, 1000),
  ]
  tab = open_scenario(scenario_of(cues, speeds: [:slow, :fast]))
  tab.click("Only lost or stale")
  expect tab.texts(css(".at-slow .outcome")) == ["Cut off at “are”", "Heard late"]
  expect tab.texts(css(".at-fast .outcome")) == ["Heard", "Cut off at “full”"]
  expect tab.texts(css(".report .badge")) == ["Fails"]
  expect tab.texts(css(".verdict p")) == [
    "Enter your full postcode at 400 wpm. Cut off at “full”: word 3 of 4, by the focus move at 1 s.",
  ]
  tab.click("Show me")
  expect tab.is_visible("In the ear, at 400 words a minute")
  expect tab.texts(css(".saying")) == ["full"]
}

test "a required notice that's replaced fails, unless it's tied and a focus move reads it" {
  cues = [answers_saved, required(nine()), four(), focus(street, 5000)]
  tab = open_scenario(scenario_of(cues, rules: Rules { keeps_latest_notice: true }))
  expect verdict_in(tab) == [
    "Failing: 1 of 1 required message",
    "Nine streets match at 150 wpm. Dropped: replaced by the routine notice at 1 s.",
  ]
  tab.click("Show me")
  expect tab.texts(css(".clock")) == ["0.95 s"]

  tab.click(css("#cue-500"))
  tab.type("Read", "When it appears and with its field")
  expect tab.is_visible("Passing: 1 of 1 required message")
  expect tab.has_text(css(".verdict"), "“Nine streets match” relies on a focus move")
}

test "a message that begins stale and is cut off fails for both reasons, and is counted both ways" {
  cues = [answers_saved, required(nine(stay: 1000)), urgent(notice(2500, "Time is up"))]
  tab = open_scenario(scenario_of(cues))
  expect verdict_in(tab) == [
    "Failing: 1 of 1 required message",
    "Nine streets match at 150 wpm. Cut off at “streets”: word 2 of 3, by the urgent alert at 2.5 s; it had already left the page.",
  ]
  expect tab.texts(css(".speed small")) == ["1 lost, 1 stale"]
}
