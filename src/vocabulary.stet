// The names and values that herbaria exchange. Each has one spelling, and is checked once, where
// it's read from a request or from the disk.
import time
import unicode

const max_value_bytes = 500
pub const max_rank = 100

// Names a gathering, and so is the same for all of its duplicates, as in "Cuatrecasas-8112".
pub type SpecimenId = Text where is_identifier(it), "must be 1 to 64 letters, digits or . _ : -"

// A herbarium that sends corrections, as it's named beside its token.
pub type Source = Text where is_source(it), "must be 1 to 32 of a-z, 0-9 and -"

pub type Family = Text where is_family(it), "must be a capital and then lower-case letters"

// How far the curator trusts a source. Higher is better, and 0 is not at all.
pub type Rank = Int where 0 <= it <= max_rank

// What a source calls one of its batches.
pub type LocalId = Text where is_identifier(it), "must be 1 to 64 letters, digits or . _ : -"

// What everyone calls it, as in "kew/17".
pub type BatchId = Text where is_batch_id(it), "must be a source and its own id, as in kew/17"

// Batches are numbered from 1 as they arrive, so each has a higher number than those it builds on.
pub type BatchNumber = distinct Int

pub type Field = name | place | date

// One field of one specimen, which is what corrections compete for.
pub data Cell { specimen: SpecimenId, field: Field }

pub data Correction { specimen: SpecimenId, field: Field, value: Value }
  where field is not :date or value.is_date(),
    "must have a date such as 1940, 1940-02 or 1940-02-29"

// A name, a place or a date.
pub type Value { pub readonly written: Text }

pub Value is Equal

pub Value is Shown {
  fn text(self) -> Text { @written }
}

pub Value is FromText {
  misfit = "must be 1 to 500 bytes of text, with no control characters"

  // Two herbaria don't disagree just because they encode the accent in "Bogotá" differently.
  fn read(text: Str) -> Value? {
    written = unicode.nfc(unicode.trim(text))
    if not 1 <= written.size <= max_value_bytes { return none }
    if written.chars.any(c => c.is_unsafe_to_print()) { return none }
    Value { written }
  }
}

// Requests test this, and `read` doesn't, since it also reads values that were saved without it.
pub fn Value.is_visible(self) -> Bool { @written.chars.any(c => not is_blank(c)) }

// The last three are the blank Braille pattern, the stand-in for an object and the null notehead.
fn is_blank(c: Char) -> Bool {
  c.is_space()
    or unicode.is_default_ignorable(c)
    or unicode.category(c) is :format
    or c is '\u{2800}' | '\u{fffc}' | '\u{1d159}'
}

// Old labels often give only a year or a month.
pub fn Value.is_date(self) -> Bool {
  ["", "-01", "-01-01"].any(rest => time.Date.parse("{@written}{rest}") is not none)
}

fn is_identifier(text: Str) -> Bool {
  1 <= text.size <= 64
    and text.bytes.all(c => c.is_letter() or c.is_digit() or c is '.' | '_' | ':' | '-')
}

fn is_source(text: Str) -> Bool {
  1 <= text.size <= 32 and text.bytes.all(c => c is 'a'..='z' | '0'..='9' | '-')
}

fn is_batch_id(text: Str) -> Bool {
  text.cut('/') is (source, some(local)) and is_source(source) and is_identifier(local)
}

fn is_family(text: Str) -> Bool {
  2 <= text.size <= 64 and text[0] is 'A'..='Z' and text.bytes[1..].all(c => c is 'a'..='z')
}
