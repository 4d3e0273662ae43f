// What goes over the wire. A request is a line that begins with a verb, and a reply is a line of
// JSON.
import json { Json }
import ./templates { Mistake }

// The verb stands outside the JSON, so that a damaged record is still known to be a record.
pub type Verb = template | switch | record | end

pub const max_line_size = 1 << 20

// Why only the start of a line could be read.
pub table Damage | message: Str {
  too_long       | "the line is over {max_line_size} bytes"
  cut_off        | "the stream ended in the middle of the line"
}

pub data Line { bytes: List<u8>, damage: Damage? = none }

pub data Request { verb: Verb, argument: [u8], damage: Damage? }

// Returns none if the line doesn't begin with a verb.
pub fn parse_request(line: Line) -> Request? {
  (word, rest) = line.bytes.cut(' ')
  verb = try Verb.from_name(try word.utf8())
  Request { verb, argument: rest else "", damage: line.damage }
}

pub type Reply =
  | accepted(Accepted)
  | refused(Refused)
  | switched(Switched)
  | halted(Halted)
  | letter(Letter)
  | rejected(Rejected)
  | closed(Closed)

pub Reply is Json { tag = :member("type") }

// The answers to a template.
pub data Accepted { version: Int, unused: List<Text> }
pub data Refused { mistakes: List<Mistake> }

// The answers to a marker.
pub data Switched { version: Int, from_record: Int }
pub data Halted { message: Text }

// The answers to a record. Records are numbered from 1 on each connection.
pub data Letter { record: Int, version: Int, text: Text }

pub data Rejected {
  record: Int,
  version: Int? = none,
  reason: RejectionReason,
  missing: List<Text>? = none,
  message: Text,
}

pub type RejectionReason = no_template | invalid | missing | too_large

pub type CloseReason = end | unknown_command | idle | shutting_down | full

// The last reply on a connection.
pub data Closed { reason: CloseReason }

pub fn Reply.line(self) -> Text { "{json.encode(self)}\n" }
