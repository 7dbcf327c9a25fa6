// Leaves a terminal's color codes out of a line, before it's judged or shown.

const settings = ascii_set("0123456789;")
const color_settings = ascii_set("0123456789;:")

// `tput sgr0` writes this after an escape byte, before it resets the colors.
const charset_reset = "(B"

pub fn without_colors(line: [u8]) -> List<u8> {
  claim if not line.has('\x1b') { result == line }

  var plain = List<u8>(), rest = line
  plain.reserve(line.size)
  while rest.cut('\x1b') is (before, some(after)) {
    plain.extend(before)
    size = color_code_size(after)
    if size == 0 { plain.push('\x1b') }
    rest = after[size..]
  }

  plain.extend(rest)
  plain
}

// How many of the bytes after an escape byte are a color code.
fn color_code_size(after: [u8]) -> Size {
  claim result <= after.size

  if after.starts_with(charset_reset) { return charset_reset.size }
  if not after.starts_with("[") { return 0 }

  // Colons belong only to a color. After any other code, one may start a field such as :failed.
  color_end = after.skip(1, color_settings)
  end = if after.get(color_end) is none | some('m') { color_end } else { after.skip(1, settings) }
  if after.get(end) is some(command) and command.is_letter() { end + 1 } else { end }
}
