// What single words suggest about a line. Unless it says otherwise, a function takes lower case.
import ./escapes { without_quote_escape }

// This leaves out names such as Fred and Ahmed.
const min_action_bytes = 6

// This leaves out words such as "under" and "unique", and names such as Una.
const min_negation_bytes = 8

// With these, most random IDs of 21 letters are jumbled, and few names in camel case are.
pub const min_jumble_bytes = 16
const min_jumble_humps = 3
const max_bytes_per_capital = 3

// Few words this long can be spelled with the letters a to f.
pub const min_hex_id_bytes = 6

pub const max_code_bytes = 3
const max_status_digits = 5
const punctuation = ascii_set_where(c => not c.is_letter() and not c.is_digit())

fn set_of(words: Str) -> Set<Text> { Set.of(words.words().map(word => "{word}")) }

const time_units = set_of("""
  ns us µs μs ms s m h d nsec nsecs usec usecs msec msecs millisec millisecs sec secs min mins hr hrs
  nanos micros millis nanosecond nanoseconds microsecond microseconds millisecond milliseconds
  second seconds minute minutes hour hours day days week weeks
  """)

const other_units = set_of("b kb mb gb tb kib mib gib tib byte bytes am pm")

const calendar_names = set_of("""
  Jan Feb Mar Apr May Jun Jul Aug Sep Oct Nov Dec January February March April June July August
  September October November December Mon Tue Wed Thu Fri Sat Sun Monday Tuesday Wednesday Thursday
  Friday Saturday Sunday
  """)

const domains = set_of("""
  com org net edu gov info biz io ai co dev app cloud local localdomain internal lan corp home svc
  example test invalid au br ca ch cn de es eu fr in it jp nl ru se uk us
  """)

const address_labels = set_of("to from at on via host hostname addr address peer server upstream")

// These are found anywhere in a term, as in BackupFailed. They're long, so that a random ID won't
// have one by chance.
const outcome_stems = ["failed", "failure", "succeed", "success", "unsuccess"]

// These count as part of a longer term too, between punctuation, as in job-42-done.
const inner_outcomes = set_of("""
  ok fail fails failing error fatal panic denied refused rejected accepted timeout aborted crashed
  killed passed done completed started stopped up down not
  """)

// These don't count in an ID or an address, where they turn up by chance or as in /sign-up.
const short_outcomes = set_of("ok up")

// These count only on their own, since they could well be part of a host's name or a path.
const states = set_of("""
  trace debug info notice warn warning err errors crit critical severe alert emerg exception
  no never cannot unable without true false yes on off null nil none
  start starting stop stopping restart restarted restarting begin end ended running pending queued
  finished complete incomplete partial skipped ignored canceled cancelled interrupted terminated
  paused resumed suspended retry retrying exited died dead alive hung stuck stalled timed expired
  open opened close closed connected disconnected reset lost dropped broken restored recovered
  allowed granted blocked forbidden declined approved revoked authorized unauthorized login logout
  enabled disabled locked unlocked added removed created updated deleted sent received
  valid invalid corrupt corrupted found missing unknown unexpected hit miss pass good bad
  healthy unhealthy degraded available unavailable reachable unreachable online offline ready
  active inactive busy idle slow full empty high low exceeded exhausted
  """)

const outcome_labels =
  set_of("status state result outcome level severity reason event error msg message")

const name_labels = set_of("""
  id uid uuid name user username userid account customer tenant client session token key request
  order job task worker host hostname peer node pod shard for from by
  reqid requestid traceid spanid sessionid orderid jobid
  """)

const code_labels = set_of("status statuscode code exit exitcode rc errno")

pub const http_methods = ["GET", "HEAD", "POST", "PUT", "PATCH", "DELETE", "OPTIONS"]

// These labels may end a word in camel case, with no punctuation before them.
const camel_labels = ["Status", "Code", "Success"]

// The only label that's two words.
pub const exited_with = "exited with"

// The outcomes that count even inside a longer term.
pub fn inner_outcomes_in(term: Str) -> List<Str> {
  spec is_verdict = term is "succeeded" | "failed"
  claim if is_verdict { result.any(word => word.size > 2) }

  prove if term == "succeeded" { appears_at(term, "succeed", 0) }
  prove if term == "failed" { appears_at(term, "failed", 0) }
  var found = List<Str>(), rest = term
  if not term.bytes.any(b => b.is_letter()) { return found }
  loop {
    invariant if is_verdict { rest == term }
    decreases rest.size

    (part, after) = rest.cut_in(punctuation)
    if inner_outcomes.has(part) { found.push(part) }
    for tried, stem in outcome_stems {
      invariant if is_verdict and tried > 2 or term == "failed" and tried > 0 {
        found.any(word => word.size > 2)
      }

      if part.size >= stem.size and part.contains(stem) { found.push(stem) }
    }

    rest = after else return found
  }
}

// `is_id` says that the word is an ID or an address. One that's only "ok" or "up" is an outcome
// even so, as in "node up".
pub fn is_outcome(word: Str, is_id: Bool) -> Bool {
  claim if word is "succeeded" | "failed" { result }

  is_state(word)
    or inner_outcomes_in(word).any(part => not (is_id and is_short_outcome(part)))
    or (is_id and is_short_outcome(word.trim_chars(punctuation)))
}

// Whether a word is an outcome as a whole, and not just by a part between its punctuation. This one
// takes the word as it was written.
pub fn is_whole_outcome(written: Str) -> Bool {
  word = written.lower_ascii()
  is_state(word)
    or is_negation(written)
    or inner_outcomes.has(word)
    or outcome_stems.any(stem => word.contains(stem))
}

// As in "unresponsive". This one takes the word as it was written, since unXkPqRsTv is an ID.
pub fn is_negation(word: Str) -> Bool {
  if word.size < min_negation_bytes { return false }

  rest = word.bytes[2..]
  if word.starts_with("UN") { return rest.all(b => b is 'A'..='Z') }
  (word.starts_with("un") or word.starts_with("Un")) and rest.all(b => b is 'a'..='z')
}

fn is_state(word: Str) -> Bool {
  states.has(word) or ["error", "exception", "n't"].any(ending => word.ends_with(ending))
}

pub fn is_short_outcome(word: Str) -> Bool { short_outcomes.has(word) }

// As in sync_ok or link-up. A name with a dot or a slash is more likely to be an address.
pub fn ends_with_short_outcome(name: Str) -> Bool {
  is_short_outcome(last_part(name.trim_end_chars(punctuation)))
    and not name.has('.')
    and not name.has('/')
}

// Takes a word as it was written, and spells it for the functions that tell whether it's a label.
pub fn as_label(written: Str) -> Text { split_camel_label(written) else written.lower_ascii() }

// Spells httpStatus as http_status. This one takes the word as it was written.
pub inline fn split_camel_label(written: Str) -> Text? {
  // The labels' last letters rule most words out quickly. A key may also end in the backslash of an
  // escaped quote.
  if written.bytes.last() is not some('s' | 'e' | '\\') { return none }

  word = without_quote_escape(written)
  for ending in camel_labels {
    if word.strip_suffix(ending) is some(start) and not start.is_empty() {
      return "{start}_{written[start.size..]}".lower_ascii()
    }
  }

  none
}

// Whether a word that follows this one and a colon or an equals sign is an outcome.
pub fn is_outcome_label(word: Str) -> Bool { outcome_labels.has(last_part(word)) }

// Whether a word that follows is likely to be an ID.
pub fn is_name_label(word: Str) -> Bool { name_labels.has(last_part(word)) }

// Whether a word reads as something that happened, like "wedged", "draining" or "eviction".
pub fn is_action(word: Str) -> Bool {
  word.size >= min_action_bytes and ["ed", "ing", "ion"].any(ending => word.ends_with(ending))
}

// Whether this could be a status code: a small number, or a class of them such as 5xx.
pub fn is_code(word: Str) -> Bool {
  word.size <= max_code_bytes
    and word.bytes.any(b => b.is_digit())
    and word.trim_suffix("xx").to_int() is not none
}

// Whether a small number that follows is a status code.
pub fn is_code_label(word: Str) -> Bool {
  code_labels.has(last_part(word)) or is_protocol(word) or word == exited_with
}

pub fn is_result_label(word: Str) -> Bool { last_part(word) is "status" | "success" }

// Whether a number that's assigned to this key says how something went, as in success=0.
pub fn is_result(key: Str, value: Str) -> Bool {
  if value.trim_prefix("-").size > max_status_digits or value.to_int() is none { return false }
  is_result_label(key) and (value is "0" | "1" or last_part(key) == "status")
}

// Whether "with" after this word labels a status code.
pub fn is_exited(word: Str) -> Bool { last_part(word) == "exited" }

pub fn is_protocol(word: Str) -> Bool { word.starts_with("http/") }

// This one takes the word as it was written.
pub fn is_http_method(word: Str) -> Bool {
  word.get(0) is some('A'..='Z') and http_methods.has(word)
}

// The "status" of "http.status" or "backup_status".
fn last_part(word: Str) -> Str {
  word[(word.bytes.find_last_where(b => punctuation.has(b)) else -1) + 1..]
}

pub fn is_unit(word: Str) -> Bool { time_units.has(word) or other_units.has(word) }

pub fn is_time_unit(word: Str) -> Bool { time_units.has(word) }

// This one takes the word as it was written, since "may" and "sat" aren't dates.
pub fn is_calendar_name(word: Str) -> Bool { calendar_names.has(word) }

// Whether capitals are strewn through a word, as in a random ID that happens to have no digit.
// This one takes the word as it was written.
pub fn is_jumbled(text: Str) -> Bool {
  if text.size < min_jumble_bytes { return false }

  var capitals = 0, humps = 0
  for at, byte in text.bytes {
    if byte is not 'A'..='Z' { continue }
    capitals += 1
    if at > 0 and text[at - 1] is 'a'..='z' { humps += 1 }
  }

  humps >= min_jumble_humps and capitals * max_bytes_per_capital >= text.size
}

pub fn is_domain(word: Str) -> Bool { domains.has(word) }

// Whether an address is likely to come next.
pub fn is_address_label(word: Str) -> Bool { address_labels.has(word) }
