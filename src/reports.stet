// What the recognizer, the hub and the appliances tell the server.

// A device and a state of it, such as "lamp" and "on".
pub data Goal { target: Text, state: Text }

pub fn Goal.text(self) -> Text { "{@target} {@state}" }

pub type Event =
  | garbled(phrase: Text)                 // The recognizer couldn't make a command of it.
  | heard(phrase: Text, goal: Goal)       // The recognizer understood a command.
  | sent(Goal)                            // The hub sent an order to a device.
  | reported(Goal)                        // A device said what state it's in.
  | correction(phrase: Text, goal: Goal)  // The recognizer understood "no, I said" and a command.

// How strong a device's radio signal is, in dBm.
pub type Signal = Int where -120 <= it <= 0

// A device measures its signal afresh for each datagram, so that's no part of the event, which is
// what tells a copy from a new report.
pub data Report { at: Moment, event: Event, signal: Signal? = none }
  where signal is none or event is :reported(_)

// Each sender numbers its own reports. The numbers say nothing about another sender's. A sender
// that gives a boot changes it whenever its numbers start again.
pub data Origin { sender: Text, sequence: Int, boot: Int? = none }
