// Where an ID, an address or a path ends, when an outcome may come next.
import ../addresses
import ../scan { ids, opposites, outcomes, sample_addresses, template }

test "an outcome that's a field of its own is kept, whichever value comes before it" (choice: u8) {
  values =
    ids + sample_addresses + ["05:36:30,120", "2027-01-06T05:36:30Z", "app/main.py:42", "5ms"]
  value = each(values)
  words = opposites.join(" ").words().list()
  word = words[choice % words.size]

  // A comma can be part of a query. A colon can be part of a URL or a path, or of an address such
  // as ::1:dead.
  is_hex = word is "bad" | "dead" and value.has(':') and addresses.is_hex_address("{value}:0")
  takes_colon = value.starts_with("/") or value.contains("://") or is_hex
  joiners = if value.has('?') { [",db=", ";db="] } else { [",db=", ";db=", ",", ";"] }
  for joiner in joiners + (if takes_colon { [] } else { [":"] }) {
    for ending in ["", ".", ":x7", ",7"] {
      expect outcomes("{value}{joiner}{word}{ending}") == word
    }
  }
}

test "an outcome that ends any value is kept, and the value is still one blank" (choice: u8) {
  words = "{opposites.join(" ")} unresponsive IOError can't".words().map(word => "{word}")
  word = words[choice % words.size]
  ending = each("", ".", "!", ": x7", ",size=7", ";/dev/sdb", "(7)", "\"", "...x7", "...ok", ":ok")
  more: List<Text> = ["/dev/sda", "https://a.io:80/b", `\\files\a`, "a.io:80", "05:36:30"]
  for value in (ids + sample_addresses + more).filter(value => not value.has('?')) {
    for (joiner, shown) in [(":", ":"), ("...", "..."), (".......", "...")] {
      // These spell one IPv6 address.
      if joiner == ":" and word is "bad" | "dead" and value.contains("::") { continue }
      expect template("to {value}{joiner}{word}{ending}")
        == "to ___{shown}{template("{word}{ending}")}"
    }
  }
}

test "an outcome that's assigned to a path is kept" {
  start = each("/db=", "dir:/db=", "/db(1)=", "/db[0]:", "/app/main.py(42):")
  for word in opposites.join(" ").words() { expect outcomes("{start}{word}") == word }
}

expect outcomes("/db(offline) /cart[status=500] /cart(id=7,code=1)") == "offline 500 1"

test "an outcome's field is kept when words go on from it" {
  (word, rest) = (each("ERROR", "ok", "down", "failed"), each("/db", "/MainProcess", "+cached"))
  expect outcomes("05:36:30:{word}{rest}") == "{word}{rest}"
}

expect template("10.0.0.1:8080:dead:ok") == "___:dead:ok"

// ---- What only looks like an outcome ----

test "an outcome word is blanked in a query, in the middle of a value and after under three dots" {
  word = each("ok", "offline", "unresponsive")
  for form in [
    "/a?b=c:*", "/a?b=c...*", "https://a.io/?...*", "/a:*/b", "/a:*.txt", "/a:*?b", "/a:*7",
    "/a...*/b", "disk1...*-7", "disk1..*", "disk1.*", "job-42-*",
  ] {
    expect template(form.replace("*", word)) == "___"
  }
}

expect template("fe80::dead:beef") == "___" and template("[::bad]:80") == "___"
expect template("GET /orders?state=open,closed 200") == "GET ___ 200"

expect template("GET /issues?state=open&q=is[0]:closed 200") == "GET ___ 200"

test "the end of an IPv6 address isn't an outcome" {
  address = each("fe80::dead", "::1:bad", "1:2:3:4:5:6:7:dead")
  for start in ["", "/peers/", "tcp://"] { expect template("{start}{address}") == "___" }
}

test "no group of an IPv6 address is an outcome" (choices: [u8; 8], gap: u8) {
  groups = choices.map(choice => ["2001", "db8", "bad", "dead"][choice % 4])
  at = Int(gap % 8)
  for address in [groups.join(":"), "{groups[..at].join(":")}::{groups[at + 1..].join(":")}"] {
    for start in ["", "/peers/", "tcp://"] { expect template("{start}{address}") == "___" }
  }
}

const base64_digits = "ABCDEFGHIJKLMNOPQRSTUVWXYZabcdefghijklmnopqrstuvwxyz0123456789+/"

test "a value is one blank, though a random part of it starts like an outcome" (choices: [u8; 36]) {
  drawn = choices.map(choice => "{Char(base64_digits[choice % 64])}").join("")
  start = each("SHA256:", "ed25519:", "/verify/sig=", "/keys,")
  for word in ["No", "oN", "ok", "UP", "yEs", "ERR", "bad", "dead", "Open", "alive", "unabcdef"] {
    for rest in ["+{drawn}7", "/7{drawn}", "+bgkXUpJWGlEIGOCspRomTxdCARLviKwESY"] {
      expect template("{start}{word}{rest}") == template("{start}nTh{rest}")
    }
  }
}

expect template("SHA256:No+bg6k SHA256:oN/bg6k smtp1:info@example.com /to=info@a.io") == "___"
