// Reads a datagram, which holds one report as a JSON object.
import json { Json }
import unicode
import ./reports { Event, Goal, Origin, Report, Signal }

pub const max_datagram_size = 2_048
const max_age_ms = 7 * 24 * 3_600_000

type Kind = heard | sent | state
type Sequence = Int where it >= 0
type AgeMs = Int where 0 <= it <= max_age_ms

data Message is Json {
  from: Text,
  seq: Sequence,
  boot: json.RawJson?,  // A `Sequence?` would take null for no boot.
  kind: Text,           // A `Kind` would have to be spelled exactly.
  phrase: Text?,
  target: Text?,
  state: Text?,
  correction: Bool = false,
  age_ms: AgeMs = 0,
}

// Only a device's report is read for this, so that it can't spoil any other.
data Measured is Json { signal: json.RawJson? }

pub data Malformed { reason: Text }

// Appliances' clocks can't be trusted, so a report is timed by its arrival, less any age it gives.
pub fn parse(datagram: [u8], arrived: Moment) -> (Origin, Report) fails Malformed {
  if datagram.size > max_datagram_size {
    fail Malformed { reason: "a report may have {max_datagram_size} bytes at most" }
  }

  message = json.decode<Message>(datagram) catch e { fail Malformed { reason: "{e}" } }
  kind = Kind.from_name(normalize("kind", message.kind))
    else fail Malformed { reason: "\"kind\": must be heard, sent or state" }
  origin = Origin {
    sender: name("from", message.from),
    sequence: message.seq,
    boot: message.boot_number(),
  }

  at = arrived - Duration.from_ms(message.age_ms)
  signal = if kind is :state { signal_in(datagram) } else { none }
  (origin, Report { at, event: message.event(kind), signal })
}

fn Message.boot_number(self) -> Sequence? {
  given = try @boot
  json.decode<Sequence>(given.text()) catch _ {
    fail Malformed { reason: "\"boot\": must be a whole number, in the same range as \"seq\"" }
  }
}

fn signal_in(datagram: [u8]) -> Signal? {
  measured = json.decode<Measured>(datagram) catch e { fail Malformed { reason: "{e}" } }
  given = try measured.signal
  json.decode<Signal>(given.text()) catch _ {
    fail Malformed { reason: "\"signal\": must be a whole number from -120 to 0" }
  }
}

fn Message.event(self, kind: Kind) -> Event {
  if @correction {
    if kind is not :heard {
      fail Malformed { reason: "\"correction\": is only for a command that was heard" }
    }

    return :correction(normalize("phrase", @phrase), @goal())
  }

  match kind {
    :heard => {
      phrase = normalize("phrase", @phrase)
      if @target is none and @state is none { :garbled(phrase) } else { :heard(phrase, @goal()) }
    }
    :sent => :sent(@goal())
    :state => :reported(@goal())
  }
}

fn Message.goal(self) -> Goal {
  Goal { target: name("target", @target), state: name("state", @state) }
}

fn name(field: Str, value: Text?) -> Text {
  text = normalize(field, value)
  if text.is_empty() { fail Malformed { reason: "\"{field}\": can't be blank" } }
  text
}

// Senders needn't agree on case or spacing. The diary prints these texts, so none may hold a line
// break or a terminal's control codes.
fn normalize(field: Str, value: Text?) -> Text {
  given = value else fail Malformed { reason: "\"{field}\": is missing" }
  text = unicode.name_key(unicode.words(given).join(" "))
  if text.chars.any(c => c.is_unsafe_to_print()) {
    fail Malformed { reason: "\"{field}\": has a control character" }
  }

  text
}
