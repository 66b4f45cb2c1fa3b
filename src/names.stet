// Names as a reader sees them in the report.
import unicode

pub fn looks_blank(name: Str) -> Bool { without_invisibles(name).is_blank() }

// What a reader sees of a name in a table, which shows all control characters alike. Nor can a
// reader tell one kind of space from another, or how a letter was encoded.
pub fn as_printed(name: Text) -> Text {
  visible = without_invisibles(unicode.format_table([[name]], []))
  unicode.nfc(unicode.words(visible).join(" "))
}

fn without_invisibles(text: Str) -> Text {
  var visible = ""
  for char in text.chars {
    if not unicode.is_default_ignorable(char) { visible.push_char(char) }
  }

  visible
}
