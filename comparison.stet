// Compares an attribute's value with the one in a selector.

must only panic explicitly

pub table Operator | symbol: Str {
  equals           | "="
  has_word         | "~="
  has_stem         | "|="
  starts_with      | "^="
  ends_with        | "$="
  contains         | "*="
}

pub data Comparison { operator: Operator, wanted: Text, ignores_case: Bool }

// With no comparison, as in [hidden], the attribute only has to be there.
pub data AttributeTest { name: Text, comparison: Comparison? }

pub fn Comparison.accepts(self, value: Str) -> Bool {
  if @ignores_case {
    compare(@operator, value.lower_ascii(), @wanted.lower_ascii())
  } else {
    compare(@operator, value, @wanted)
  }
}

// As in CSS, a search for an empty piece of a value finds nothing.
fn compare(operator: Operator, value: Str, wanted: Str) -> Bool {
  match operator {
    :equals => value == wanted
    :has_word => value.words().any(word => word == wanted)
    :has_stem => value.strip_prefix(wanted) is some(rest) and (rest == "" or rest.starts_with("-"))
    :starts_with => wanted != "" and value.starts_with(wanted)
    :ends_with => wanted != "" and value.ends_with(wanted)
    :contains => wanted != "" and value.contains(wanted)
  }
}
