// The state of one connection's stream, and its rules. Nothing here waits.
import ./letters
import ./links
import ./protocol { Letter, Refused, Rejected, RejectionReason, Reply, Request, Switched }
import ./records
import ./syntax
import ./templates { Refusal, Template }

pub type Stream {
  // The template that the last marker put in use. It's none if that marker failed.
  current: Frozen<Template>? = none,

  // The last template that was submitted. It's none if that one was refused.
  staged: Frozen<Template>? = none,

  newest_version: Int = 0,  // the highest that has been accepted
  record_count: Int = 0,
}
  // A new template's version is above these, so no version ever stands for two templates.
  claim if @current is some(template) { template.version <= @newest_version }
  claim if @staged is some(template) { template.version == @newest_version }

pub fn Stream.new() -> Stream {
  claim result.current is none and result.staged is none and result.record_count == 0

  Stream {}
}

spec fn record_number(reply: Reply) -> Int? {
  match reply {
    :letter(letter) => letter.record
    :rejected(rejected) => rejected.record
    else => none
  }
}

spec fn is_explained(rejected: Rejected, template: Template, request: Request) -> Bool {
  if request.damage is not none { return rejected.reason is :invalid }
  record = records.parse(request.argument, template.declared) catch _ {
    return rejected.reason is :invalid
  }

  _ = letters.write(template, record) catch unfinished {
    return match unfinished {
      :missing(names) => rejected.reason is :missing and rejected.missing == names
      :too_large => rejected.reason is :too_large
      :bad_link(_) => rejected.reason is :invalid
    }
  }

  false
}

pub fn Stream.answer(edit self, request: Request) -> Reply {
  // **One answer each.** A record gets a letter or a rejection, with the next number, and no other
  // request gets either.
  claim @record_count == old @record_count + if request.verb is :record { 1 } else { 0 }
  claim (record_number(result) is not none) == (request.verb is :record)
  claim if record_number(result) is some(number) { number == @record_count }

  // **One version.** A letter is made from the template in use and this record, and nothing else.
  claim if result is :letter(letter) {
    old @current is some(template)
      and request.damage is none
      and letter.version == template.version
      and letter.text == letters.write(template, records.parse(request.argument, template.declared))
  }

  // A record is rejected only if there's no template, or no letter can be made from it.
  claim if request.verb is :record and request.damage is none and old @current is some(template) {
    if records.parse(request.argument, template.declared) returns record {
      if letters.write(template, record) returns _ { result is :letter(_) }
    }
  }

  // A rejection has the version in use, and gives the reason why that couldn't make a letter.
  claim if result is :rejected(rejected) {
    if old @current is some(template) {
      rejected.version == template.version and is_explained(rejected, template, request)
    } else {
      rejected.version is none and rejected.reason is :no_template
    }
  }

  // Only a marker changes the template in use. It brings in the one that it names, or else none.
  claim if request.verb is not :switch { identical(@current, old @current) }
  claim if request.verb is :switch and @current is some(template) {
    identical(@current, old @staged) and request.argument.trim().to_int() == template.version
  }

  // A marker that names the template that's waiting never halts the stream.
  claim if request.verb is :switch and request.damage is none and old @staged is some(template) {
    if request.argument.trim().to_int() == template.version { result is :switched(_) }
  }

  claim (result is :switched(_)) == (request.verb is :switch and @current is not none)
  claim if result is :switched(switched) {
    @current?.version == switched.version and switched.from_record == @record_count + 1
  }

  // Only an accepted template is kept for a marker, and its version is a new one.
  claim if request.verb is not :template { identical(@staged, old @staged) }
  claim if request.verb is :template { (result is :accepted(_)) == (@staged is not none) }
  claim if result is :accepted(_) {
    @newest_version > old @newest_version
  } else {
    @newest_version == old @newest_version
  }

  // What's kept is the template that this request sent, and the reply has its version.
  claim if result is :accepted(accepted) {
    request.damage is none
      and @staged is some(template)
      and accepted.version == template.version
      and templates.parse(request.argument) returns sent
      and identical(template, Frozen.of(sent))
  }

  // **Data isn't instructions.** No record is ever read as a template.
  claim if request.verb is not :template { syntax.parse never called }

  match request.verb {
    :template => @submit(request)
    :switch => @switch(request)
    :record => @merge(request)
    :end => :closed(protocol.Closed { reason: :end })
  }
}

fn Stream.submit(edit self, request: Request) -> Reply {
  // If this one is refused, its marker mustn't find an earlier submission in its place.
  @staged = none
  if request.damage is some(damage) { return refuse(Refusal.saying(damage.message)) }

  template = templates.parse(request.argument) catch refusal { return refuse(refusal) }
  if template.version <= @newest_version {
    return refuse(Refusal.saying("the version must be higher than {@newest_version}"))
  }

  accepted = protocol.Accepted { version: template.version, unused: template.unused }
  @newest_version = template.version
  @staged = Frozen.of(template)
  :accepted(accepted)
}

fn refuse(refusal: Refusal) -> Reply { :refused(Refused { mistakes: refusal.mistakes }) }

fn Stream.switch(edit self, request: Request) -> Reply {
  version: Int? = if request.damage is none { request.argument.trim().to_int() } else { none }
  if @staged is some(template) and version == template.version {
    @current = template
    return :switched(Switched { version: template.version, from_record: @record_count + 1 })
  }

  // The records that follow were meant for another template, so the old one mustn't be used.
  @current = none
  :halted(protocol.Halted {
    message: "a marker must name the last template submitted, and that must have been accepted",
  })
}

// Why a record gets no letter.
data Grounds { reason: RejectionReason, message: Text, missing: List<Text>? = none }

fn Stream.merge(edit self, request: Request) -> Reply {
  @record_count += 1
  template =
    @current else return @reject(Grounds { reason: :no_template, message: "no template is in use" })
  text = merge_record(template, request) catch grounds { return @reject(grounds) }
  :letter(Letter { record: @record_count, version: template.version, text })
}

fn Stream.reject(self, take grounds: Grounds) -> Reply {
  Grounds { reason, message, missing } = take grounds
  :rejected(Rejected {
    record: @record_count,
    version: @current?.version,
    reason,
    missing,
    message,
  })
}

fn merge_record(template: Template, request: Request) -> Text fails Grounds {
  if request.damage is some(damage) { fail invalid(damage.message) }

  record = records.parse(request.argument, template.declared) catch e {
    fail invalid(e.public_message())
  }

  letters.write(template, record) catch unfinished { fail grounds_for(unfinished) }
}

fn invalid(take message: Text) -> Grounds { Grounds { reason: :invalid, message } }

fn grounds_for(take unfinished: letters.Unfinished) -> Grounds {
  match take unfinished {
    :missing(missing) => Grounds {
      reason: :missing,
      message: "the letter needs values that the record lacks",
      missing,
    }
    :too_large => Grounds {
      reason: :too_large,
      message: "the letter would be over {letters.max_letter_size} bytes",
    }
    :bad_link(field) => invalid("{field} is a link, so it must {links.rule}")
  }
}
