// A template that has been checked against its fields. No other module can make or change one.
import json
import scan
import ./agreement
import ./fields { Fields }
import ./open_markup
import ./records
import ./strict_json
import ./styles { Output, Style }
import ./syntax { Part }
import ./tokens { Problem }

// A body that's all tags takes a few hundred times its size to check.
const max_body_size = 256 << 10

const max_problems = 100  // The most that one refusal lists.

// A long table name and many columns could otherwise make a reply of gigabytes.
const max_unused_size = 4 << 20

const max_currency_length = 8  // in characters

pub type Version = Int where it >= 1

pub type Template {
  pub readonly version: Version,
  pub readonly declared: Fields,
  pub readonly style: Style,
  pub readonly parts: List<Part>,
  pub readonly unused: List<Text>,  // the fields and columns that the body never names
}
  // **Checked first.** There's no template that disagrees with its fields.
  claim agreement.agrees(@parts, @declared, [], none)

// Why a template was refused. A mistake in the body has a line and a column, counted from 1.
pub data Mistake { line: Int? = none, column: Int? = none, message: Text }
pub data Refusal { mistakes: List<Mistake> }

pub fn Refusal.saying(message: Str) -> Refusal { Refusal { mistakes: [Mistake { message }] } }

data Submission { version: Version, declared: Fields, style: Style, body: Text }

// Reads the argument of a `template` request.
pub fn parse(source: [u8]) -> Template fails Refusal {
  submission = read_submission(source) catch e { fail Refusal.saying(e.public_message()) }
  Submission { version, declared, style, body } = take submission
  if body.size > max_body_size {
    fail Refusal.saying("the body is over {max_body_size} bytes")
  }

  parts = syntax.parse(body, style.output) catch problem { fail locate([problem], body) }

  report = agreement.check(parts, declared)
  var problems = report.problems
  if style.output is :html {
    problems.append(open_markup.check(parts, body, max_problems))
  }

  if not problems.is_empty() { fail locate(problems.sorted_by(problem => problem.at), body) }

  unused = report.unused(declared, max_unused_size)
    else fail Refusal.saying("the names of the unused columns are over {max_unused_size} bytes")
  Template { version, declared, style, parts, unused }
}

fn read_submission(source: [u8]) -> Submission fails json.Error {
  document = strict_json.parse(source)
  document.deny_unknown_names(["version", "fields", "output", "serial_comma", "currency", "body"])
  Submission {
    version: strict_json.int(document.at("version"), min: 1),
    declared: fields.from_json(document.at("fields")),
    style: Style {
      output: document.at("output").decode<Output>(),
      has_serial_comma: document.at("serial_comma").opt_bool() else true,
      currency: read_currency(document.at("currency")),
    },
    body: document.at("body").text(),
  }
}

fn read_currency(node: json.Node) -> Text fails json.Error {
  currency = node.opt_text() else ""
  if currency.char_count() > max_currency_length or currency.chars.any(records.is_control) {
    fail node.error("must have at most {max_currency_length} characters, and no control character")
  }

  currency
}

fn locate(problems: [Problem], body: Str) -> Refusal {
  mistakes = problems.first_items(max_problems).map(problem => {
    scan.Position { line, column } = scan.position(body, problem.at)
    Mistake { line, column, message: problem.message }
  })

  Refusal { mistakes }
}
