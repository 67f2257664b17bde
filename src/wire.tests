const noon = Moment.from_seconds(43_200)

fn parse_fields(fields: Str) -> Report { parse("\{\"from\":\"a\",\"seq\":1,{fields}}", noon).1 }

fn lamp(state: Str) -> Goal { Goal { target: "lamp", state } }

test "each kind of report is read" {
  expect parse_fields(`"kind":"heard","phrase":"lamp on","target":"lamp","state":"on"`)
    == Report { at: noon, event: :heard("lamp on", lamp("on")) }
  expect parse_fields(`"kind":"heard","phrase":"lamb on"`).event == :garbled("lamb on")
  expect parse_fields(`"kind":"heard","phrase":""`).event == :garbled("")
  expect parse_fields(`"kind":"sent","target":"lamp","state":"on"`).event == :sent(lamp("on"))
  expect parse_fields(`"kind":"state","target":"lamp","state":"off","volts":3`).event
    == :reported(lamp("off"))
}

test "case and spacing don't matter" {
  expect parse_fields(`"kind":"heard","phrase":" Lamp\n ON","target":"LAMP ","state":"On"`).event
    == :heard("lamp on", lamp("on"))
}

data Spelling { capitals: u16, before: u8, between: u8, after: u8 }

fn Spelling.of(self, text: Str) -> Text {
  spaces: List<Text> = [" ", "\t", "\n ", "\u{a0}", ""]
  var spelled = copy spaces[@before % 5]
  for i in 0..text.size {
    letter = text[i..i + 1]
    is_capital = ((@capitals >> (i % 16)) & 1) == 1
    spelled += if letter == " " {
      spaces[@between % 4]
    } else if is_capital {
      letter.upper_ascii()
    } else {
      letter
    }
  }

  spelled + spaces[@after % 5]
}

test "however the texts of any report are spelled, it's read the same" (spelling: Spelling) {
  for (kind, extra) in [
    ("heard", ""),
    ("heard", `,"correction":true`),
    ("sent", ""),
    ("state", `,"signal":-70`),
  ] {
    fields: List<(Text, Text)> = [
      ("from", "bed room"),
      ("kind", kind),
      ("phrase", "desk lamp half on"),
      ("target", "desk lamp"),
      ("state", "half on"),
    ]
    plain = fields.map(((field, text)) => "\"{field}\":\"{text}\"").join(",")
    spelled = fields.map(((field, text)) => "\"{field}\":{json.quote(spelling.of(text))}").join(",")
    expect parse("\{\"seq\":1,{spelled}{extra}}", noon)
      == parse("\{\"seq\":1,{plain}{extra}}", noon)
  }
}

test "a report that was held up is timed by its age" {
  expect parse_fields(`"kind":"heard","phrase":"x","age_ms":1500`).at == noon - 1.5s
  expect parse_fields(`"kind":"heard","phrase":"x","age_ms":604800000`).at == noon - 168h
}

test "a boot has the same range as a sequence number" {
  boot = each(0, 7, Int.max_value())
  report = "\{\"from\":\"a\",\"seq\":1,\"boot\": {boot} ,\"kind\":\"heard\",\"phrase\":\"x\"}"
  expect parse(report, noon).0 == Origin { sender: "a", sequence: 1, boot }
}

const command = `"kind":"heard","phrase":"No","target":"lamp","state":"on"`

test "a command may be marked as a correction" {
  expect parse_fields("{command},\"correction\": true ").event == :correction("no", lamp("on"))
  expect parse_fields(
    "{command},\"correction\":{each(`"yes"`, `"true"`, "1", "0", "null", "[true]")}"
  ) fails Malformed { .. }
}

const other_reports: List<Text> = [
  `"kind":"heard","phrase":"lamb on"`,
  `"kind":"sent","phrase":"no","target":"lamp","state":"on"`,
  `"kind":"state","phrase":"no","target":"lamp","state":"on"`,
]

test "only a command that was understood may be marked as a correction" {
  expect parse_fields(
    "{each(other_reports)},\"correction\":{each("true", "null", "1")}"
  ) fails Malformed { .. }
}

test "a mark of correction that's false is the same as none, on any report" {
  fields = each(other_reports + [command])
  expect parse_fields("{fields},\"correction\":false") == parse_fields(fields)
}

const lamp_is_on = `"kind":"state","target":"lamp","state":"on"`

test "a device may give its signal" {
  signal: Signal = each(-120, -71, 0)
  expect parse_fields("{lamp_is_on},\"signal\": {signal} ")
    == Report { at: noon, event: :reported(lamp("on")), signal }
  expect parse_fields(lamp_is_on).signal is none
}

const bad_signals: List<Text> = ["-121", "1", "-71.5", `"-71"`, "null", "true", "[-71]", "-1e99"]

test "a signal that isn't a whole number from -120 to 0 is refused" {
  expect parse_fields("{lamp_is_on},\"signal\":{each(bad_signals)}") fails Malformed { .. }
}

test "a signal is ignored on any report but a device's, whatever it is" {
  fields = each(other_reports[..2] + [command, "{command},\"correction\":true"])
  signal = each(bad_signals + ["-50", `"poor"`, `{"a":1,"a":2}`, `-50,"signal":-60`])
  expect parse_fields("{fields},\"signal\":{signal}") == parse_fields(fields)
}

test "a malformed report is refused" {
  fields = each(
    `"kind":"heard"`,
    `"kind":"heard","phrase":"x","target":"lamp"`,
    `"kind":"heard","phrase":"\u001b[2J"`,
    `"kind":"heard","phrase":"x","age_ms":-1`,
    `"kind":"heard","phrase":"x","age_ms":604800001`,
    `"kind":"sent","target":" ","state":"on"`,
    `"kind":"state","target":"lamp"`,
    `"kind":"other","target":"lamp","state":"on"`,
  )
  expect parse_fields(fields) fails Malformed { .. }
}

test "a datagram may be as long as the limit, and no longer" {
  report = `{"from":"a","seq":1,"kind":"heard","phrase":"x"}`
  expect parse(report.pad_end(2_048), noon).0 == Origin { sender: "a", sequence: 1 }
  expect parse(report.pad_end(2_049), noon) fails Malformed { .. }
}

test "any text is refused, or is safe to print on one line" (phrase: Text) {
  report = parse_fields("\"kind\":\"heard\",\"phrase\":{json.quote(phrase)}") catch _ { return }
  expect report.event is :garbled(text) and text.bytes.all(byte => byte >= ' ')
}
