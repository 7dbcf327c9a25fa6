// IDs, addresses and durations, which are blanks.
import ../pattern { Kind }
import ../scan { ids, keys, outcomes, pattern_of, sample_addresses, template, time_units }

const durations: List<Text> = [
  "5ms",
  "5 ms",
  "0.3s",
  "12µs",
  "1m30s",
  "1m 30s",
  "1 second",
  "2 Minutes",
  "00:01:30",
  "PT5S",
  "1 hour and 5 minutes",
  "2 days, 3 hours",
  "1,200 ms",
]

test "any ID, address or duration gives the same pattern" {
  value = each(ids + sample_addresses + durations)
  (before, after) =
    each(("sent to ", ""), ("sent to ", ", twice."), ("(peer=", ")"), ("at \"", "\""))
  expect pattern_of("{before}{value}{after}").tokens == pattern_of("{before}1{after}").tokens
}

const url_starts: List<Text> = ["/", "/a/b", "https://a.io/", "http://[::1]:80/", "http://ann@db/"]

const url_pieces: List<Text> = [
  "cart", "7", "/", "?q", "=", "&", "#", "%20", "*", "!", "$", "é", ",x", ";x", "(1)", "(a,b)",
  "[]", "[name]", "?filter[active]",
]

test "any URL is one blank, and what's around it is kept" (choices: List<u8>) {
  url = each(url_starts) + choices.map(choice => url_pieces[choice % url_pieces.size]).join("")
  form = each("GET * 200", "uri:* size:7", "(see *)", "[*]", "open(*, 2)", "\"*\"", "a|*|b")
  if form.starts_with("uri:") and url.starts_with("//") { return }  // That makes "uri" a scheme.
  expect pattern_of(form.replace("*", url)).tokens == pattern_of(form.replace("*", "/a")).tokens
}

expect template("GET /= or /? or // 200") == "GET ___ or ___ or ___ 200"

// Each of these says something about the term after it.
const sample_labels: List<Text> = [
  "user", "id", "worker", "for", "status", "code", "exit", "msg", "result",
]

test "what an address or an ID ends in doesn't change how the rest of the line is read" {
  label = each(sample_labels)
  rest = each(" took 5ms", " 12 times", ": got 7", ": 12", "\": no reply", " pick-up", " 200_ok")
  forms = ["/*", "/api/v1/*", "https://a.io/?sort=*", "ann@mail.*", `C\*`, "/failed/*"]
  for form in forms {
    expect pattern_of("read {form.replace("*", label)}{rest}").tokens
      == pattern_of("read {form.replace("*", "cart")}{rest}").tokens
  }

  // One such as job-7-status may well label a status, so only the labels for names are tried.
  if label is "user" | "id" | "worker" | "for" {
    for form in ["pod-1-*", "to mail-*"] {
      expect pattern_of("{form.replace("*", label)}{rest}").tokens.map(token => token.kind)
        == pattern_of("{form.replace("*", "cart")}{rest}").tokens.map(token => token.kind)
    }
  }
}

expect pattern_of(`"s3_key": "ann`).tokens.last()?.kind == some(Kind.name)

test "a hex ID and a duration are two blanks, whatever they are" (number: u32, hex_digit: u8) {
  id = "{Int(number).zero_pad(5)}{Int(hex_digit % 16).hex(1)}"
  form = each("GET /cart DURATION ID", "ID DURATION", "ID, DURATION", "DURATION and ID")
  for unit in time_units {
    for duration in ["120{unit}", "120 {unit}", "1h 120 {unit}"] {
      expect pattern_of(form.replace("ID", id).replace("DURATION", duration)).tokens
        == pattern_of(form.replace("ID", "x7").replace("DURATION", "PT5S")).tokens
    }
  }
}

test "a key is never the unit of the number before it" {
  key = each(keys)
  expect template("size=42 {key}=13") == "size=___ {key}=___"
  expect template("id: 42 {key}: 13") == "id: ___ {key}: ___"
}

test "a unit joins a plain number even across a slash, and doesn't join a code" {
  expect template("sent 120 / s in all") == "sent ___ in all"
  expect template("status 5xx ms, code +5 ms") == "status 5xx ms, code +5 ms"
  expect outcomes("GET /a -> 500 code +12 ms") == "500 +12"
}

test "a huge term that ends in a unit's name isn't taken for that unit" {
  expect outcomes("5 failed-ms{`\n`.repeat(96 * 1024 - 1)}").contains("failed")
}
