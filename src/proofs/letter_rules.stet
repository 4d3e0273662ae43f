// Why a letter that follows the rules does no harm. `letters.write` has the claims that use these.
part of letter_rules

pub proof fn values_add_no_markup(stretches: [Segment]) {
  claim markup_in(text_of(stretches, :html)) == markup_in(without_values(stretches))

  if stretches.last() is some(last) {
    earlier = stretches[..stretches.size - 1]
    values_add_no_markup(earlier)
    if last is :value(text) {
      html_reads_back(text)
      prove markup_in(text.html_escaped()) == []
    }
  }
}

pub proof fn later_parts_add_to_the_end(
  parts: [Part],
  template: Template,
  record: Record,
  row: Size,
  at: Size,
) {
  require at < parts.size

  spec output = template.style.output
  claim text_of(segments(parts[..at], template, record, row), output).size
      + text_of(segments([parts[at]], template, record, row), output).size
    <= text_of(segments(parts, template, record, row), output).size

  prove parts == parts[..at] + [parts[at]] + parts[at + 1..]
}

pub proof fn more_rows_are_no_shorter(
  parts: [Part],
  template: Template,
  record: Record,
  fewer: Size,
  more: Size,
) {
  require fewer <= more
  claim text_of(row_segments(parts, template, record, fewer), template.style.output).size
    <= text_of(row_segments(parts, template, record, more), template.style.output).size

  if fewer < more {
    more_rows_are_no_shorter(parts, template, record, fewer, more - 1)
  }
}

pub proof fn no_value_is_left_out(parts: [Part], template: Template, record: Record, row: Size) {
  require is_complete(parts, template.declared, record, row)
  claim values_in(segments(parts, template, record, row))
    == all_values(parts, template, record, row)

  if parts.last() is some(last) {
    earlier = parts[..parts.size - 1]
    no_value_is_left_out(earlier, template, record, row)
    match last {
      :wording(_) | :value(_) => {}
      :repeat(repeat) =>
        no_row_loses_a_value(repeat.parts, template, record, rows_of(repeat.mention, record).size)
      :address_line(line) => if is_excused(line, template.declared, record, row) {
        excused_line_has_no_value(line, template, record, row)
      } else if goes(line, template, record, row) {
        blank_parts_have_no_value(line.parts, template, record, row)
      } else {
        no_value_is_left_out(line.parts, template, record, row)
      }
      :passage(passage) => if choice(passage, template.declared, record, row) == true {
        no_value_is_left_out(passage.then, template, record, row)
      } else {
        no_value_is_left_out(passage.otherwise, template, record, row)
      }
    }

    prove values_in(segments([last], template, record, row))
      == all_values([last], template, record, row)
    prove segments(parts, template, record, row)
      == segments(earlier, template, record, row) + segments([last], template, record, row)
    prove all_values(parts, template, record, row)
      == all_values(earlier, template, record, row) + all_values([last], template, record, row)
  }
}

proof fn no_row_loses_a_value(parts: [Part], template: Template, record: Record, count: Size) {
  require every index in 0..count { is_complete(parts, template.declared, record, index) }
  claim values_in(row_segments(parts, template, record, count))
    == row_values(parts, template, record, count)

  if count > 0 {
    no_row_loses_a_value(parts, template, record, count - 1)
    no_value_is_left_out(parts, template, record, count - 1)
  }
}

proof fn blank_parts_have_no_value(parts: [Part], template: Template, record: Record, row: Size) {
  require every part in parts {
    part is :wording(_) or gives_blank(part, template, record, row)
  }

  claim all_values(parts, template, record, row) == []

  if parts.last() is some(last) {
    earlier = parts[..parts.size - 1]
    blank_parts_have_no_value(earlier, template, record, row)
    if last is :passage(passage) {
      if choice(passage, template.declared, record, row) == true {
        blank_parts_have_no_value(passage.then, template, record, row)
      } else {
        blank_parts_have_no_value(passage.otherwise, template, record, row)
      }
    }
  }
}

proof fn excused_line_has_no_value(
  line: AddressLine,
  template: Template,
  record: Record,
  row: Size,
) {
  require is_excused(line, template.declared, record, row)
  claim all_values(line.parts, template, record, row) == []
}
