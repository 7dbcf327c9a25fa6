// Numbers that have a unit, such as "5 ms" and "30s". The two make one blank.
import ./escapes { without_final_escapes }
import ./labels
import ./pattern { is_verdict }
import ./terms { Term }
import ./vocabulary { min_hex_id_bytes }

const number_bytes = ascii_set("0123456789.,:")

// Whether the term after this one names a unit. This is the only place where that's decided.
pub fn is_next(near: [Term], at: Size) -> Bool {
  claim if result { near.get(at + 1) is some(unit) and not is_verdict(unit.text) }

  next = near.get(at + 1) else return false
  names_unit(next) and not labels.is_key(near, at + 1)
}

fn names_unit(term: Term) -> Bool {
  claim if is_verdict(term.text) { not result }

  // Many numbers come before a mark or another number, which needn't be copied and looked up.
  if term.text.bytes.all(b => not b.is_letter()) { return false }
  vocabulary.is_unit(without_final_escapes(term.as_label()))
}

// Whether a number makes one blank with the unit after it. A code such as 5xx or +5 doesn't, and
// nor does a huge term that only ends in a unit's name.
pub fn can_join(number: Str, unit: Term) -> Bool {
  claim if result { not is_verdict(number) }

  number.trim_start_chars("-").trim_start_chars(number_bytes).is_empty()
    and unit.text.size <= terms.max_term_bytes
}

// As in 30s. One such as 1234567d is far more likely to be a hex ID than a number of days.
pub fn is_duration(lower: Str) -> Bool {
  unit = lower.trim_start_chars(number_bytes)
  lower.get(0) is some(first)
    and first.is_digit()
    and not unit.is_empty()
    and vocabulary.is_time_unit(unit)
    and not (unit == "d" and lower.size >= min_hex_id_bytes and not lower.has('.'))
}
