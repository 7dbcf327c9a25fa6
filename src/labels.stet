// What the terms so far say about the next one, as "user" says that it's a name.
import ./addresses { is_path }
import ./escapes { without_quote_escape }
import ./pattern { Kind, Token }
import ./terms { Term }
import ./vocabulary

pub type Context {
  pub readonly previous: Text = "",         // the last term that wasn't a mark, spelled as a label
  pub readonly is_labeled: Bool = false,    // whether that term can say what the next one is
  pub readonly is_assigned: Bool = false,   // whether a colon or an equals sign has come since
  pub readonly is_in_object: Bool = false,  // whether a brace has, so that a key of its own is next
  follows_mark: Bool = false,
}

pub fn Context.new() -> Context { Context {} }

// This is empty if the next term has none.
pub fn Context.label(self) -> Str {
  if @is_labeled { @previous } else { "" }
}

pub fn Context.pass_mark(edit self, token: Token) {
  if token.text is ":" | "=" { @is_assigned = true }
  if token.text == "\{" { @is_in_object = true }
  @follows_mark = token.kind is :mark
}

// Takes the term as it was written and in lower case, and the kind of token that it became.
pub inline fn Context.pass_word(
  edit self,
  written: Str,
  take lower: Text,
  kind: Kind,
  is_key: Bool,
) {
  is_exited_with = lower == "with" and vocabulary.is_exited(@label()) and not @follows_mark
  label = vocabulary.split_camel_label(written) else take lower
  @is_labeled = is_key or can_label(label, kind)
  @previous = if is_exited_with { vocabulary.exited_with } else { label }
  (@is_assigned, @is_in_object, @follows_mark) = (false, false, false)
}

// An address or an ID may end in a label by chance, as /api/user and pod-1-worker do. One that may
// label an outcome, such as x-b3-status, is trusted unless it's an address.
fn can_label(lower: Str, kind: Kind) -> Bool {
  if kind is :word or vocabulary.is_protocol(lower) { return true }
  if not (lower.bytes.last() is some(last) and last.is_letter()) { return false }
  if is_path(lower) or lower.has('@') { return false }
  not lower.has('-')
    or vocabulary.is_code_label(lower)
    or vocabulary.is_outcome_label(lower)
    or vocabulary.is_exited(lower)
}

// Whether this term names the next field, as "bytes" does in `status=200 bytes=13`. A colon alone
// doesn't show that, since one often follows a unit, as in `after 5 seconds: no reply`.
pub fn is_key(near: [Term], at: Size) -> Bool {
  require at < near.size

  sign = near.get(at + 1) else return false
  if sign.text is not ":" | "=" { return false }
  if sign.text == "=" and not sign.is_spaced { return true }
  if at < 3 or near[at - 2].text != sign.text { return false }

  previous_key = near[at - 3].as_label()
  if vocabulary.is_code_label(previous_key) or vocabulary.is_name_label(previous_key) {
    return true
  }

  // A result's key may be quoted.
  key = near[..at - 2].last_items(2).last_where(term => not term.is_mark()) else return false
  vocabulary.is_result(without_quote_escape(key.as_label()), near[at - 1].text)
}
