// Checks that a template's parts agree with the declared fields.
import ./fields { Field, Fields, Kind }
import ./syntax { Mention, Part }
import ./tokens { Problem }

pub data Findings { problems: List<Problem> = [], used: Set<Text> = Set() }

pub fn check(parts: [Part], declared: Fields) -> Findings {
  var findings = Findings {}
  findings.check_parts(parts, declared)
  findings
}

fn Findings.check_parts(edit self, parts: [Part], declared: Fields) {
  for part in parts {
    match part {
      :wording(_) => {}
      :value(mention) => @note(mention, objection(declared.get(mention.field)))
    }
  }
}

fn Findings.note(edit self, mention: Mention, complaint: Str?) {
  @used.add(mention.field)
  if complaint is some(words) {
    @problems.push(Problem { at: mention.at, message: "{mention.field.first_bytes(80)} {words}" })
  }
}

// Says why a field can't be printed, if it can't.
fn objection(declaration: read Field?) -> Str? {
  field = declaration else return "isn't a declared field"
  if field.kind is :flag | :list { return "can't be printed" }
  if field.is_optional { return "is optional" }
  none
}
