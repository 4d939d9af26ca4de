// What the worker is told, as one JSON object on each line.
import format
import json { Json }

pub type Event =
  | off(Message)
  | on(Message)
  | live(FieldReport)      // A crew has measured power on the customers' side of a device.
  | repaired(FieldReport)  // `at` is when the device was switched back on.
  | assign(Assignment)
  | list
  | why(Inquiry)
  | withdraw(Withdrawal)
  | ask(Request)

// A report as it's written, on a line of its own or in the withdrawal that takes it back.
pub type Citation = off(Message) | on(Message) | live(FieldReport) | repaired(FieldReport)

// `at` is when the customer sent it, which after a storm may be hours before it arrives.
pub data Message { customer: Text, at: Moment }
pub data FieldReport { device: Text, at: Moment }
pub data Assignment { ticket: Int, crew: Crew }
pub data Inquiry { ticket: Int }
pub data Withdrawal { report: format.Flat<Citation> }
pub data Request { customers: List<Text> }
pub type Crew = Text where not it.is_blank(), "can't be blank"

pub Event is Json { tag = :member("type") }
pub Citation is Json { tag = :member("report") }

pub data Refusal { reason: Text }

pub fn parse(line: [u8]) -> Event {
  json.decode<Event>(line) catch e { fail Refusal { reason: "{e}" } }
}
