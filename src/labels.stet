// The names that people give to cells, batches, trays, slots and designs.
import unicode

pub type Label = Text
  where not key_of(it).is_empty(), "can't be blank",
    is_printable(it), "can't hold control characters"

fn is_printable(text: Str) -> Bool {
  text.char_list().all(char => not char.is_unsafe_to_print() and char is not '\n' | '\t')
}

// Names have the same key if they differ only in case, in the spaces around them, or in characters
// that can't be seen, such as a zero-width space that was pasted in with one.
pub fn key_of(name: Str) -> Text {
  var visible = ""
  for char in name.chars {
    if not unicode.is_default_ignorable(char) { visible.push_char(char) }
  }

  unicode.name_key(visible)
}

// Cells' ids are compared like other names, except that one of only digits loses its leading zeros,
// as it may in a spreadsheet.
pub fn key_of_id(id: Str) -> Text {
  key = key_of(id)
  if not key.bytes.all(byte => byte.is_digit()) { return key }
  digits = key[key.bytes.skip(0, "0")..]
  if digits.is_empty() { "0" } else { digits }
}

// Returns a key that sorts labels as a person would, with A2 before A10. It's the same for labels
// that `key_of` doesn't tell apart, or that differ in leading zeros, such as a01 and A1.
pub fn sort_key(label: Str) -> List<u8> {
  var key = List<u8>()
  for run in key_of(label).bytes.chunks_by(byte => byte.is_digit()) {
    if run[0].is_digit() {
      // A number with more digits is larger, so its length goes before them.
      digits = run[run.skip(0, "0")..]
      key.push('0')
      key.put_be64(u64(digits.size))
      key.extend(digits)
    } else {
      key.extend(run)
    }
  }

  key
}
