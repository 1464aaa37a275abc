import unicode

fn submission(corrections: [Text]) -> Text {
  `{"op":"submit","id":"1","corrections":[` + corrections.join(",") + "]}"
}

fn correction(specimen: Int, field: Str = "name", value: Str = "a") -> Text {
  json.object().put("specimen", "s{specimen}").put("field", field).put("value", value).finish()
}

test "a batch has 1 to 1,000 corrections" {
  expect parse(submission(List.filled_by(each(1, 1_000), at => correction(at)))) succeeds
  expect parse(submission(List.filled_by(each(0, 1_001), at => correction(at)))) fails Refusal {
    error: :bad_request,
    ..,
  }
}

test "a batch can't contradict itself, or give a date that never was" {
  expect parse(submission([correction(1), correction(1, "date", "1940-02-29")])) succeeds
  expect parse(submission([correction(1), correction(1, "name", "b")])) fails Refusal {
    error: :bad_request,
    ..,
  }

  expect parse(submission([correction(1, "date", "1941-02-29")])) fails Refusal {
    error: :bad_request,
    ..,
  }
}

fn withdrawal(count: Int) -> Text {
  cells = List.filled(count, Text(`{"specimen":"s1","field":"name"}`))
  `{"op":"withdraw","id":"1","corrections":[` + cells.join(",") + "]}"
}

test "a withdrawal names 1 to 1,000 corrections, or has no list at all" {
  expect parse(withdrawal(each(1, 1_000))) succeeds
  expect parse(`{"op":"withdraw","id":"1"}`) is :withdraw(it) and it.corrections is none
  for request in [withdrawal(0), withdrawal(1_001), withdrawal(0).replace("[]", "null")] {
    expect parse(request) fails Refusal { error: :bad_request, .. }
  }
}

fn catalog(field: Str, value: Str) -> Text {
  entry = json.object().put("id", "s1").put("family", "Poaceae").put(field, value).finish()
  `{"op":"catalog","specimens":[` + entry + "]}"
}

// The characters that README.md calls blank.
fn blank_characters() -> Set<Char> {
  var blanks = Set.of(['\u{2800}', '\u{fffc}', '\u{1d159}'])
  for name in ["White_Space", "Default_Ignorable_Code_Point", "Cf"] {
    ranges = unicode.property_ranges(name) else panic("not a property")
    for range in ranges.chunks(2) {
      for code in range[0]..=range[1] {
        blanks.add(Char.of(u32(code)) else panic("not a character"))
      }
    }
  }

  blanks
}

test "a character is blank just if README.md says so" {
  blanks = blank_characters()
  for code in 0..=0x10_FFFF {
    c = Char.of(u32(code)) else continue
    if Value.read("{c}") is some(value) { expect value.is_visible() != blanks.has(c) }
  }
}

test "a correction or a label needs something that shows, and may have joiners beside it" {
  field: Text = each("name", "place")
  is_label = each(false, true)
  for c in blank_characters() {
    for (value, is_taken) in [
      ("{c}", false),
      ("{c} {c}", false),
      ("a{c}b", not c.is_unsafe_to_print()),
    ] {
      request = if is_label {
        catalog(field, value)
      } else {
        submission([correction(1, field, value)])
      }

      if is_taken {
        expect parse(request) succeeds
      } else {
        expect parse(request) fails Refusal { error: :bad_request, .. }
      }
    }
  }
}

test "a value that prints as nothing is refused, whatever it's made of" {
  value: Text = each(
    "\u{2800}",
    "\u{fff9}",
    "\u{fffc}",
    "\u{600}",
    "\u{13430}",
    "\u{1d159}",
    "\u{2800} \u{200b}\u{fff9}",
  )

  for request in [submission([correction(1, "name", value)]), catalog("name", value)] {
    expect parse(request) fails Refusal { error: :bad_request, .. }
  }
}

test "any other value is taken as it was sent" {
  value: Text = each("?", "×", "東京", "\u{2801}", "a\u{2800}")
  expect parse(submission([correction(1, "name", value)])) is :submit(sent)
    and sent.corrections[0].value.written == value
  expect parse(catalog("name", value)) is :catalog(given)
    and given.specimens[0].name?.written == value
}
