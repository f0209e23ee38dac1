// Writes and reads paths as a shell does. A name may hold any bytes, and needn't be UTF-8.
import shlex
import system

// Quotes a path so that no name can break a line or control the terminal.
pub fn quoted(path: Str) -> Text {
  if not path.char_list().any(c => c.is_unsafe_to_print()) { return shlex.quote(path) }

  var text = "$'"
  for c in path.chars {
    if c.is_unsafe_to_print() or c is '\'' | '\\' {
      for byte in system.raw_name_bytes("{c}") { text.add("\\x{byte.hex(2)}") }
    } else {
      text.push_char(c)
    }
  }

  text + "'"
}

// Returns a line's words, spelled as a folder's listing spells names, or none if it's badly quoted.
pub fn words(line: [u8]) -> List<Text>? {
  shlex.split(system.decode_file_name(with_high_bytes_unescaped(line)))
}

type Quotes = unquoted | single | double | dollar

// shlex refuses an escape such as $'\xe9', which isn't UTF-8. A byte that's above ASCII means
// nothing to a shell, so it can take the place of its escape.
fn with_high_bytes_unescaped(line: [u8]) -> List<u8> {
  var unescaped = List<u8>(), quotes = Quotes.unquoted, at = 0
  while at < line.size {
    rest = line[at..]
    if quotes is :dollar and escaped_byte(rest) is some(byte) and byte >= 0x80 {
      unescaped.push(byte)
      at += escape_size
      continue
    }

    (size, next): (Size, Quotes) = match (quotes, rest) {
      (:unquoted | :double | :dollar, ['\\', _, ..]) => (2, quotes)
      (:unquoted, ['$', '\'', ..]) => (2, :dollar)
      (:unquoted, ['\'', ..]) => (1, :single)
      (:unquoted, ['"', ..]) => (1, :double)
      (:single | :dollar, ['\'', ..]) | (:double, ['"', ..]) => (1, :unquoted)
      else => (1, quotes)
    }

    unescaped.extend(rest[..size])
    at += size
    quotes = next
  }

  unescaped
}

const escape_size = 4

// Reads an escape such as \xe9 or \351 at the start of `text`.
fn escaped_byte(text: [u8]) -> u8? {
  digits = try (try text.slice(0, escape_size)).strip_prefix("\\")
  number = if digits.strip_prefix("x") is some(hex) {
    hex.parse_digits(16)
  } else {
    digits.parse_digits(8)
  }

  u8.of(try number)
}

expect quoted("it's\n") == `$'it\x27s\x0a'`

expect words(`'\xe9' "$'\xe9'" \$'\xe9' $'\\xe9\'\xc3\251'`)
  == [`\xe9`, `$'\xe9'`, `$\xe9`, `\xe9'é`]

test "a quoted path reads back as one word" (text: Text, bytes: List<u8>) {
  path = system.decode_file_name(concat([text, bytes]))
  if not path.has(0) { expect words(quoted(path)) == [path] }
}

test "a line that shlex can split means the same here" (line: Text) {
  if line.is_ascii()
      and shlex.split(line) is some(expected)
      and expected.all(word => word.is_ascii()) {
    expect words(line) == expected
  }
}
