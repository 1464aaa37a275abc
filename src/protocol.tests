fn submission(corrections: [Text]) -> Text {
  `{"op":"submit","id":"1","corrections":[` + corrections.join(",") + "]}"
}

fn correction(specimen: Int, field: Str = "name", value: Str = "a") -> Text {
  json.object().put("specimen", "s{specimen}").put("field", field).put("value", value).finish()
}

test "a batch has 1 to 1,000 corrections" {
  expect parse(submission(List.filled_by(each(1, 1_000), at => correction(at)))) succeeds
  expect parse(submission(List.filled_by(each(0, 1_001), at => correction(at)))) fails Refusal {
    error: :bad_request,
    ..,
  }
}

test "a batch can't contradict itself, or give a date that never was" {
  expect parse(submission([correction(1), correction(1, "date", "1940-02-29")])) succeeds
  expect parse(submission([correction(1), correction(1, "name", "b")])) fails Refusal {
    error: :bad_request,
    ..,
  }

  expect parse(submission([correction(1, "date", "1941-02-29")])) fails Refusal {
    error: :bad_request,
    ..,
  }
}

test "a correction can't empty a field with a value that shows nothing" {
  expect parse(submission([correction(1, "name", each("\u{200b}", "\u{feff}"))])) fails Refusal {
    error: :bad_request,
    ..,
  }
}
