// Which numbers say how something went. `Finder.read_number` has README.md's rule on status codes,
// and the functions after it are that rule's parts.
import ./addresses { is_path }
import ./escapes { without_final_escapes, without_quote_escape }
import ./labels { Context }
import ./pattern { Token, is_verdict }
import ./terms { Term }
import ./units
import ./vocabulary { max_code_bytes }

const number_starts = ascii_set("0123456789+-.,:")

type HttpStatus = Int where 100 <= it <= 599

// A term that isn't a mark, with all that bears on how it's read.
pub data Place {
  text: Str,     // that of near[at], or its stand-in if it's huge
  near: [Term],  // the few terms around it
  at: Size,
  context: read Context,
  tokens: [Token],  // the line's tokens so far
  line: Str,
} where at < near.size and text.size > 0

pub type Reading =
  | status    // a status code or a result, which is an outcome
  | quantity  // a number whose unit is the next term
  | other     // a word, or a number that's a blank unless it turns out to be a bare status

// Reads the terms of one line, in order.
pub type Finder {
  request: Request = Request {},
  is_in_request_line: Bool? = none,  // this is only worked out if it's needed
  is_request_suffix: Bool = false,   // whether the last word ended a path, as in GET /jobs:start
  has_status_code: Bool = false,     // whether one has come that leaves no need for a bare one
  first_bare: (Text, Size)? = none,  // that number, and the position of its token
}
  claim if @first_bare is some((text, _)) { not is_verdict(text) }

pub fn Finder.new() -> Finder { Finder {} }

pub inline fn Finder.read(edit self, place: Place) -> Reading {
  claim if is_verdict(place.text) { result is :other }
  claim if result is :quantity {
    place.near.get(place.at + 1) is some(unit) and not is_verdict(unit.text)
  }

  reading = if number_starts.has(place.text[0]) { @read_number(place) } else { :other }
  @is_request_suffix = not place.near[place.at].is_spaced
    and place.tokens.last()?.text is some(":" | "...")
    and @follows_request(place)
  reading
}

fn Finder.read_number(edit self, place: Place) -> Reading {
  claim if result is :quantity {
    place.near.get(place.at + 1) is some(unit) and not is_verdict(unit.text)
  }

  // A number with a unit is a quantity, unless it's a request's labeled status.
  is_before_unit = units.is_next(place.near, place.at)
  has_unit = is_before_unit and not @outranks_unit(place)
  if has_unit and units.can_join(place.text, place.near[place.at + 1]) { return :quantity }

  // A status code has a label, or comes right after a request. If there's none, the first bare
  // number stands in for it, but only the whole line can show that.
  is_code = @is_status_code(place)
  if is_code and not has_unit and is_valid_for_request(place) { @has_status_code = true }
  if not is_before_unit and @first_bare is none and is_bare(place) {
    @first_bare = ("{place.text}", place.tokens.size)
  }

  if is_code or is_result(place) { :status } else { :other }
}

// Once the line has ended, the bare number that's its status code, and the position of its token.
pub fn Finder.bare_status(self) -> (Text, Size)? {
  claim if result is some((text, _)) { not is_verdict(text) }

  if @request.is_found and not @has_status_code { @first_bare } else { none }
}

// As in `"GET /cart HTTP/1.1" 500 US`.
fn Finder.outranks_unit(edit self, place: Place) -> Bool {
  is_http_status(place.text)
    and (vocabulary.is_code_label(place.context.label()) or is_result(place))
    and place.near.get(place.at + 1) is some(unit)
    and without_final_escapes(unit.text) != "ms"
    and @has_request(place.line)
}

fn is_http_status(text: Str) -> Bool {
  text.size == max_code_bytes and text.to_int() is some(code) and HttpStatus.of(code) is not none
}

// As in "exit code 1", "status=503" or "GET /cart 503".
fn Finder.is_status_code(self, place: Place) -> Bool {
  if not vocabulary.is_code(place.text) { return false }
  (place.text.size == max_code_bytes and @follows_request(place))
    or vocabulary.is_code_label(place.context.label())
}

// One mark, such as a quote, may have come since.
fn Finder.follows_request(self, place: Place) -> Bool {
  if @is_request_suffix {
    return place.tokens.last_items(2).any(token => token.kind is :outcome)
  }

  place.context.previous.starts_with("/")
    and place.tokens.last_items(3).any(token => vocabulary.is_http_method(token.text))
}

// A class such as 5xx isn't a request's own status code, and nor is the 1 of "exited with 1".
fn is_valid_for_request(place: Place) -> Bool {
  place.text.to_int() is not none and place.context.label() != vocabulary.exited_with
}

// Whether this is a number from 100 to 599 that stands by itself, and isn't labeled as an ID.
fn is_bare(place: Place) -> Bool {
  is_http_status(place.text)
    and (place.at == 0 or place.near[place.at].is_spaced)
    and place.near.get(place.at + 1)?.is_spaced is not some(false)
    and not ends_with_id_label(place.tokens)
}

// As in `user`, `user:` or `"user" =`. A path such as /user is a blank by now, so it isn't one.
fn ends_with_id_label(tokens: [Token]) -> Bool {
  var end = tokens.size
  if end > 1 and tokens[end - 1].text is ":" | "=" {
    end -= if tokens[end - 2].text is "\"" | "'" { 2 } else { 1 }
  }

  end > 0 and vocabulary.is_name_label(tokens[end - 1].text.lower_ascii())
}

// As in `success=0` or `"status": "1006"`.
fn is_result(place: Place) -> Bool {
  if not place.context.is_assigned { return false }

  key = without_quote_escape(place.context.previous)
  vocabulary.is_result(key, without_quote_escape(place.text))
    and (place.context.is_labeled or not (is_path(key) or key.has('@')))
    and not place.context.is_in_object
}

// A request is an HTTP method and then a path or a URL, with only punctuation between them.
type Request { follows_method: Bool = false, is_found: Bool = false }

fn Request.look_at(edit self, term: Term) {
  // The path / has no letter in it.
  if term.is_mark() and not term.text.starts_with("/") { return }
  if @follows_method and is_path(term.text) { @is_found = true }
  @follows_method = vocabulary.is_http_method(term.text)
}

// This has to see every term, marks included.
pub fn Finder.look_for_request(edit self, term: Term) { @request.look_at(term) }

// A status may come before its request, so this looks ahead, though only once for a line.
fn Finder.has_request(edit self, line: Str) -> Bool {
  if @is_in_request_line is none {
    @is_in_request_line = @request.is_found or is_request_line(line)
  }

  @is_in_request_line == true
}

fn is_request_line(line: Str) -> Bool {
  claim never panics
  claim terminates

  // This saves cutting most other lines twice.
  if not vocabulary.http_methods.any(method => line.contains(method)) { return false }

  var cutter = terms.Cutter.new(line), latest = List<Term>(), request = Request {}
  while not request.is_found {
    decreases line.size - cutter.at

    at = latest.size
    cutter.fill(edit latest, at + 1)
    request.look_at(latest.get(at) else return false)
    if at >= terms.terms_behind { _ = latest.remove(0) }
  }

  true
}
