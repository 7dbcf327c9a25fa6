// Typing at the filter's prompt.
import printf
import ../view { down, escape, left, right, up, watching_shop }

test "commands are text at the prompt, and Esc there changes nothing" {
  var monitor = watching_shop()
  monitor.press("/qmfs")
  expect monitor.screen().last() == "/qmfs"
  monitor.press("\x7f".repeat(5) + "backup failed\r")
  expect monitor.listed_rows() == ["1 backup failed"] and not monitor.session.has_quit()
  expect not monitor.app.is_frozen() and monitor.app.order == :count

  monitor.press("j")
  before = monitor.still_parts()
  monitor.press("/")
  expect monitor.screen().last() == "/"
  monitor.press("cache" + escape)
  expect monitor.still_parts() == before
  expect monitor.filter_line() == `filter "backup failed": 1 of 5 rows`
}

const printable_ascii: Text = List.filled_by(95, at => "{Char(u8(32 + at))}").join("")

test "whatever is typed at the prompt becomes the filter, and does nothing else" (more: Text) {
  set_time_limit(120s)
  var monitor = watching_shop()
  monitor.log("disk full\n")
  monitor.press("jj")
  before = monitor.still_parts()
  text = printable_ascii + printf.replace_control_chars(more)
  monitor.filter_by(text)
  expect monitor.app.filter?.text == text and not monitor.session.has_quit()
  monitor.filter_by("")
  expect monitor.still_parts() == before
}

test "other keys at the prompt move nothing, and Backspace removes the last character" {
  key = each(up, down, left, right, "\t", "\x1b[H", "\x1b[F", "\x1b[6~", "\x01", "\x02", "\x1bb")
  var monitor = watching_shop()
  monitor.press("jj/")
  before = monitor.screen()
  monitor.press("café{key}\x7f!")
  expect monitor.screen() == before[..7] + ["/caf!"] and monitor.app.position() == 1
}

test "a paste is text, even its line breaks and controls" {
  var monitor = watching_shop()
  monitor.press("/\x1b[200~cache\rmiss\r\x1b[201~\r")
  expect monitor.listed_rows() == ["3 cache miss"]
  monitor.press("/\x1b[200~\rq\x03\x1b]0;title\x07\u{9b}\u{202e}\x1b[201~")
  expect monitor.is_safe_to_print()
  expect not monitor.session.has_quit()
}
