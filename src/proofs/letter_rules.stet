// Why a letter that follows the rules does no harm. `letters.write` has the claims that use these.
part of letter_rules

pub proof fn values_add_no_markup(stretches: [Segment]) {
  claim markup_in(text_of(stretches, :html)) == markup_in(without_values(stretches))

  if stretches.last() is some(last) {
    earlier = stretches[..stretches.size - 1]
    values_add_no_markup(earlier)
    if last is :value(text) {
      html_reads_back(text)
      prove markup_in(text.html_escaped()) == []
    }
  }
}

pub proof fn no_value_is_left_out(parts: [Part], template: Template, record: Record) {
  require syntax.lines_depend_on_own_value(parts), is_complete(parts, template.declared, record)
  claim values_in(segments(parts, template, record)) == all_values(parts, template, record)

  if parts.last() is some(last) {
    earlier = parts[..parts.size - 1]
    no_value_is_left_out(earlier, template, record)
    match last {
      :wording(_) | :value(_, _) => {}
      :address_line(line) => if goes(line, template.declared, record) {
        blank_parts_have_no_value(line.parts, template, record)
      } else {
        no_value_is_left_out(line.parts, template, record)
      }
      :passage(passage) => if choice(passage, template.declared, record) == true {
        no_value_is_left_out(passage.then, template, record)
      } else {
        if passage.test is :is_supplied { absent_value_is_alone(passage, template, record) }
        no_value_is_left_out(passage.otherwise, template, record)
      }
    }

    prove values_in(segments([last], template, record)) == all_values([last], template, record)
    prove segments(parts, template, record)
      == segments(earlier, template, record) + segments([last], template, record)
    prove all_values(parts, template, record)
      == all_values(earlier, template, record) + all_values([last], template, record)
  }
}

proof fn blank_parts_have_no_value(parts: [Part], template: Template, record: Record) {
  require syntax.lines_depend_on_own_value(parts)
  require every part in parts {
    part is :wording(_) or gives_blank(part, template.declared, record)
  }

  claim all_values(parts, template, record) == []

  if parts.last() is some(last) {
    earlier = parts[..parts.size - 1]
    blank_parts_have_no_value(earlier, template, record)
    if last is :passage(passage) {
      if choice(passage, template.declared, record) == true {
        blank_parts_have_no_value(passage.then, template, record)
      } else if passage.test is :is_supplied {
        absent_value_is_alone(passage, template, record)
      } else {
        blank_parts_have_no_value(passage.otherwise, template, record)
      }
    }
  }
}

proof fn absent_value_is_alone(passage: Passage, template: Template, record: Record) {
  require passage.test is :is_supplied, syntax.is_line_with_one_value(passage)
  require choice(passage, template.declared, record) == false
  claim all_values(passage.then, template, record) == []
  claim all_values(passage.otherwise, template, record) == []
}
