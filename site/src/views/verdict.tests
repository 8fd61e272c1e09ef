import json
import test_tabs { css, open_tab }
import ../cue { Cue, Field, Update, Wording }
import ../examples { Example }
import ../phone_form { interrupted_alert }

with test_tabs

test "a long message in Chinese doesn't pass without a warning" {
  tab = open_tab("/")
  tab.click(css("#cue-3"))
  tab.type("Words", "")
  tab.paste("Words", "您填写的内容有问题。请输入完整的邮政编码，然后再按继续按钮。")
  expect tab.has_text(css(".verdict"), "Don’t rely on this verdict")
}

test "the verdict warns exactly of languages without spaces, wherever they're spoken" {
  set_time_limit(120s)
  tab = open_tab("/")
  samples: List<(Wording, Bool)> = [
    ("請輸入郵遞區號", true),
    ("もういちどおためしください", true),
    ("パスポートナンバー", true),
    ("กรุณากรอกรหัสไปรษณีย์", true),
    ("ກະລຸນາໃສ່ລະຫັດ", true),
    ("សូមបញ្ចូលលេខកូដ", true),
    ("ကုဒ်ထည့်ပါ", true),
    ("ཨང་གྲངས་བླུགས", true),
    ("Error: 请输入邮编", true),
    ("Entrez le code postal", false),
    ("Введите индекс", false),
    ("أدخل الرمز البريدي", false),
    ("पिन कोड डालें", false),
    ("우편 번호를 입력하세요", false),
  ]

  // Neither is required, but either can hold up a message that is.
  is_label = each(false, true)
  for (text, is_unspaced) in samples {
    var scenario = Example.timeout.scenario()
    if is_label {
      scenario.put_field(Field { id: 1, label: text })
    } else {
      scenario.put_cue(Cue { id: 4, at: 4500, detail: :update(Update { text }) })
    }

    tab.store(:local, "scenario", json.encode(scenario))
    expect tab.has_text(css(".verdict"), "Don’t rely on this verdict") == is_unspaced
  }
}

test "the warning gives the time that the message really gets" {
  tab = open_tab("/")
  scenario = interrupted_alert("请拨打12345，然后等待。", 5000, [:slow])
  tab.store(:local, "scenario", json.encode(scenario))
  expect tab.has_text(css(".caveat"), "“请拨打12345，然后等待。” is timed as just 7 words.")
}
