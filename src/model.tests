// Compares a stream with a slow, plain model, written from the template language's description.
// The model works on generated trees, and only the real code sees their text.
import json { Json }
import ./helpers { submission }
import ./protocol { Line, Reply }
import ./stream { Stream }

const declared = "name:text unit:text? days:count late:flag bills:list"

// What a customer might have in a field. No two are the same once they're escaped.
table Datum | raw: Str      | html: Str {
  plain     | "Ann"         | "Ann"
  comma     | "Ely, UK"     | "Ely, UK"
  tag       | `{days}{end}` | `{days}{end}`
  markup    | "<b>&"        | "&lt;b&gt;&amp;"
}

type Days = Int where 0 <= it <= 3

data Customer { name: Datum?, unit: Datum?, days: Days?, late: Bool?, bills: List<Datum>? }

type Question = unit | days | late | bills | one_bill

type Piece =
  | words
  | name
  | unit
  | days
  | bills
  | plural
  | choice(Question, List<Piece>, List<Piece>)

type AddressLine = name | care_of_unit | late_notice | country

data Design { address: List<AddressLine>, pieces: List<Piece>, is_html: Bool }

// ## What's sent

fn spell_pieces(pieces: [Piece]) -> Text {
  pieces
    .map(piece => match piece {
      :words => `\{hi\} `
      :name => `{name}`
      :unit => `{if unit}{unit}{end}`
      :days => `{days}`
      :bills => `{bills}`
      :plural => `{plural days|day|days}`
      :choice(question, yes, no) => {
        asked = if question is :one_bill { "one bills" } else { question.name }
        "\{if {asked}}{spell_pieces(yes)}\{else}{spell_pieces(no)}\{end}"
      }
    })
    .join("")
}

table spell_line(line: AddressLine) -> Str {
  :name         => `{name}`
  :care_of_unit => `c/o {unit}`
  :late_notice  => ` {if late}URGENT{end}`
  :country      => "UK"
}

fn Design.request(self, version: Int) -> Text {
  address = @address.map(line => "{spell_line(line)}\n").join("")
  body = "\{address}\n{address}\{end}\nv{version}:{spell_pieces(@pieces)}"
  "template {submission(declared, body, version, if @is_html { "html" } else { "text" })}"
}

data Sent is Json { name: Text?, unit: Text?, days: Int?, late: Bool?, bills: List<Text>? }

fn Customer.request(self) -> Text {
  sent = Sent {
    name: @name.map(it => "{it.raw}"),
    unit: @unit.map(it => "{it.raw}"),
    days: @days.map(it => Int(it)),
    late: @late,
    bills: @bills.map(all => all.map(it => "{it.raw}")),
  }

  "record {json.encode(sent)}"
}

// ## What should come back. Each function returns none if the letter lacks a value.

fn Design.show(self, datum: Datum) -> Text {
  if @is_html { datum.html } else { datum.raw }
}

fn Design.show_list(self, data: [Datum]) -> Text? {
  shown = data.map(datum => @show(datum))
  last = try shown.last()
  mark = if data.has(:comma) { "; " } else { ", " }
  match shown.size {
    1 => last
    2 => "{shown[0]} and {last}"
    else => "{shown[..shown.size - 1].join(mark)}{mark}and {last}"
  }
}

fn Customer.reply_to(self, question: Question) -> Bool? {
  match question {
    :unit => @unit is not none
    :days => (try @days) != 0
    :late => @late
    :bills => (try @bills).size != 0
    :one_bill => (try @bills).size == 1
  }
}

fn Design.prose(self, pieces: [Piece], customer: Customer) -> Text? {
  var text = ""
  for piece in pieces {
    text += match piece {
      :words => `{hi} `
      :name => @show(try customer.name)
      :unit => if customer.unit is some(unit) { @show(unit) } else { "" }
      :days => "{try customer.days}"
      :bills => try @show_list(try customer.bills)
      :plural => if (try customer.days) == 1 { "day" } else { "days" }
      :choice(question, yes, no) =>
        try @prose(if try customer.reply_to(question) { yes } else { no }, customer)
    }
  }

  text
}

fn Design.letter(self, version: Int, customer: Customer) -> Text? {
  var address = ""
  for line in @address {
    address += match line {
      :name => "{@show(try customer.name)}\n"
      :care_of_unit => if customer.unit is some(unit) { "c/o {@show(unit)}\n" } else { "" }
      :late_notice => if try customer.late { " URGENT\n" } else { "" }
      :country => "UK\n"
    }
  }

  "{address}v{version}:{try @prose(@pieces, customer)}"
}

// ## The comparison

fn ask(edit state: Stream, request: Str) -> Reply {
  line = Line { bytes: copy request.bytes }
  state.answer(protocol.parse_request(line) else panic("each request has a verb"))
}

fn expect_answer(reply: Reply, number: Int, version: Int, expected: Text?) {
  if expected is some(text) {
    expect reply == :letter(protocol.Letter { record: number, version, text })
  } else {
    expect reply is :rejected(it) and it.record == number and it.reason == :missing
  }
}

test "each letter is the model's" (design: Design, customers: List<Customer>) {
  var state = Stream.new()
  expect ask(edit state, design.request(1)) is :accepted(_)
  expect ask(edit state, "switch 1") is :switched(_)

  // A generated customer often lacks something, so one that lacks nothing goes first.
  complete = Customer {
    name: :tag,
    unit: :markup,
    days: 1,
    late: true,
    bills: [:plain, :comma, :tag],
  }

  for index, customer in [complete] + customers {
    expect_answer(ask(edit state, customer.request()), index + 1, 1, design.letter(1, customer))
  }
}

type Step = submit(Design) | submit_broken | switch | switch_to_previous | record(Customer)

test "each record is answered by the version at the last marker" (steps: List<Step>) {
  var state = Stream.new(), version = 0, count = 0
  var submitted: Design? = none, in_use: (Int, Design)? = none
  for step in steps {
    match step {
      :submit(design) => {
        version += 1
        submitted = design
        expect ask(edit state, design.request(version)) is :accepted(_)
      }
      :submit_broken => {
        submitted = none
        broken = submission(declared, `{unit}`, version + 1)
        expect ask(edit state, "template {broken}") is :refused(_)
      }
      :switch => {
        in_use = submitted.map(design => (version, design))
        expect (ask(edit state, "switch {version}") is :switched(_)) == (in_use is not none)
      }
      :switch_to_previous => {
        in_use = none
        expect ask(edit state, "switch {version - 1}") is :halted(_)
      }
      :record(customer) => {
        count += 1
        reply = ask(edit state, customer.request())
        if in_use is some((used, design)) {
          expect_answer(reply, count, used, design.letter(used, customer))
        } else {
          expect reply is :rejected(it) and it.record == count and it.reason == :no_template
        }
      }
    }
  }
}
