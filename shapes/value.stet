// Concrete values, and how they print.

import ./pattern { max_nesting }

pub type Value = number(Int) | tuple(List<Value>) | case(Text, List<Value>)

// Writes a value as in `(18, cons(yes, nil))`. One that's deeper than any example is cut off.
Value is Shown {
  fn text(self) -> Text {
    var text = ""
    write(self, edit text) catch TooDeep(_) { text.add("…") }
    text
  }
}

// Every level adds to the same text, since joining them would copy it once for each level.
fn write(value: Value, edit text: Text) fails TooDeep {
  max_depth max_nesting

  fields = match value {
    :number(number) => return text.add_int(number)
    :tuple(fields) => fields[..]
    :case(name, fields) => {
      text.add(name)
      if fields.is_empty() { return }
      fields[..]
    }
  }

  text.add("(")
  for index, field in fields {
    if index > 0 { text.add(", ") }
    write(field, edit text)
  }

  text.add(")")
}
