// The reasons for which a line of a paste may be in no row.
import unicode
import ./columns
import ./words

pub table Reason | text: Str {
  blank          | "blank"
  comment        | "a comment"
  ruler          | "a table's border"
  buttons        | "a panel's buttons"
  header         | "a table's header"
  directive      | "a zone file's $ORIGIN or $TTL"
}

// Lines count from 1.
pub data Skipped { first_line: Int, last_line: Int, reason: Reason }

pub spec fn Skipped.holds(self, line: Int) -> Bool { @first_line <= line <= @last_line }

spec fn is_true_of(reason: Reason, line: Str) -> Bool {
  text = unicode.trim(line)
  match reason {
    :blank => text.size == 0
    :comment => text.size > 0 and (text[0] == ';' or text[0] == '#')
    :ruler => every byte in text.bytes { byte is '-' | '=' | '+' | '|' | ':' | ' ' }
    :buttons => words.is_clutter(text)
    :header => columns.parse_header(line) is not none
    :directive => line.cut(';').0.word_list() is ["$ORIGIN" | "$TTL", _]
  }
}

// Only a header can take up several lines. Any other reason is true of its line as it was pasted.
pub spec fn is_fair(skipped: Skipped, pasted: [Str]) -> Bool {
  1 <= skipped.first_line <= skipped.last_line <= pasted.size
    and if skipped.first_line == skipped.last_line {
      is_true_of(skipped.reason, pasted[skipped.first_line - 1])
    } else {
      skipped.reason == :header
    }
}

// Why a line has nothing to read, if it hasn't.
pub fn reason_for(line: Str) -> Reason? {
  claim if result is some(reason) { is_true_of(reason, line) }

  text = unicode.trim(line)
  if text.is_empty() { return :blank }
  if text.starts_with(";") or text.starts_with("#") { return :comment }
  if text.bytes.all(byte => byte is '-' | '=' | '+' | '|' | ':' | ' ') { return :ruler }
  if words.is_clutter(text) { :buttons } else { none }
}
