// Control characters, escapes and color codes in the log.
import ../view { settling_time, watching }

test "no bytes in the log reach the terminal as controls" (bytes: List<u8>) {
  var monitor = watching(settle: settling_time)
  monitor.log(concat(["\x1b]0;title\x07\u{9b}2J", bytes, "\n"]))
  expect monitor.is_safe_to_print()
}

test "a control character in the log is shown as a harmless one" {
  control = each("\x1b", "\x07", "\x08", "\x7f", "\u{84}", "\u{9b}", "\u{202e}")
  var monitor = watching(settle: settling_time)
  monitor.log("one {control}!\n")
  expect monitor.screen()[2].ends_with(if control.size == 1 { " one !" } else { " one �!" })
  monitor.press("\r")
  expect monitor.screen()[4] == "1 one �!"
}

test "no escape ends a line, or reaches the terminal as a control" (units: List<u16>) {
  first = each(0x0a, 0x1b, 0x85, 0x9b, 0x9d, 0x2028, 0x202e, 0xd83d)
  escapes = units.map(unit => "\\u{Int(unit).hex(4)}").join("")
  var monitor = watching(settle: settling_time)
  monitor.log("\{a\\u{first.hex(4)}]0;title\\u0007\\r\\n{escapes}\n")
  expect monitor.app.rows().total == 1
  expect monitor.is_safe_to_print()
}

// A color code's settings are numbers, any of which may be missing.
type Setting { number: u8?, is_after_colon: Bool }
type Color = select(List<Setting>) | tput_reset | usual_characters

fn Color.text(self) -> Text {
  match self {
    :select(settings) => {
      var text = "\x1b["
      for at, setting in settings.first_items(8) {
        if at > 0 {
          text.add(if setting.is_after_colon { ":" } else { ";" })
        }

        if setting.number is some(number) { text.add_int(number) }
      }

      text + "m"
    }
    :tput_reset => "\x1b(B\x1b[m"
    :usual_characters => "\x1b(B"
  }
}

test "color codes change nothing on the screen, wherever they are" (colors: List<(u8, Color)>) {
  line = each("exit code 1", "db:offline (Bad) [1:2m", `{"log":"GET /cart 500"}`)
  var parts = line.char_list().map(char => "{char}")
  for (place, color) in colors.first_items(20) { parts[place % parts.size].add(color.text()) }
  colored = parts.join("")

  var monitor = watching("{colored}\n"), plain = watching("{line}\n")
  expect monitor.screen() == plain.screen()
  if line.starts_with("\{") {
    var escaped = watching("{colored.replace("\x1b", `\u001b`)}\n")
    expect escaped.screen() == plain.screen()
  }

  monitor.press("\r")
  plain.press("\r")
  expect monitor.screen() == plain.screen()
}
