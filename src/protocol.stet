// What goes over the wire. A request is a line that begins with a verb, and a reply is a line of
// JSON.
import json { Json }

// The verb stands outside the JSON, so that a damaged record is still known to be a record.
pub type Verb = record | end

pub data Request { verb: Verb, argument: [u8] }

// Returns none if the line doesn't begin with a verb.
pub fn parse_request(line: [u8]) -> Request? {
  (word, rest) = line.cut(' ')
  Request { verb: try Verb.from_name(try word.utf8()), argument: rest else "" }
}

pub type Reply = rejected(Rejected) | closed(Closed)
pub Reply is Json { tag = :member("type") }

pub type RejectionReason = no_template

// Records are numbered from 1 on each connection.
pub data Rejected { record: Int, reason: RejectionReason, message: Text }

pub type CloseReason = end | unknown_command | idle | shutting_down | full

// The last reply on a connection.
pub data Closed { reason: CloseReason }

pub fn Reply.line(self) -> Text { "{json.encode(self)}\n" }
