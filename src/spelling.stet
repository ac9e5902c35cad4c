// When two spellings are the same name, for a boat or for a person.
import unicode

// Leaves out what a reader wouldn't notice: case, extra spaces and invisible characters.
pub fn as_read(name: Str) -> Text {
  var visible = ""
  for character in name.chars {
    if not unicode.is_default_ignorable(character) { visible.push_char(character) }
  }

  unicode.name_key(unicode.words(visible).join(" "))
}
