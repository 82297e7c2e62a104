// Words the lines that the user reads.
import system
import ./comparison { Mismatch }

// Escapes each byte that could break the line, act on a terminal or be mistaken for another name's.
pub fn path_text(path: [u8]) -> Text {
  if path.is_empty() { return "." }
  var text = ""
  for character in system.decode_file_name(path).chars {
    if character.is_unsafe_to_print() or character == '\\' {
      for byte in system.raw_name_bytes("{character}") { text.add("\\x{byte.hex(2)}") }
    } else {
      text.push_char(character)
    }
  }

  text
}

pub fn mismatch_line(mismatch: Mismatch) -> Text {
  description: Text = match mismatch.difference {
    :missing => "missing from the copy"
    :extra => "not in the source"
    :differs(aspect) => "different {aspect.name}"
    :split_from(other) => "shares a file with {path_text(other)} only in the source"
    :joined_to(other) => "shares a file with {path_text(other)} only in the copy"
    :unreadable(reason) => "can't be compared: {reason}"
  }

  "{path_text(mismatch.path)}: {description}"
}

// What became of the entries of a copy or an update.
pub data Counts { copied: Int, kept: Int, removed: Int, failed: Int }

pub fn copy_line(counts: Counts) -> Text { "{counts.copied} copied, {counts.failed} failed" }

pub fn update_line(counts: Counts) -> Text {
  "{counts.copied} copied, {counts.kept} kept, {counts.removed} removed, {counts.failed} failed"
}

test path_text {
  ""                      => "."
  "café/a b"              => "café/a b"
  [0xff, '\n', '\\', 'a'] => `\xff\x0a\x5ca`
}
