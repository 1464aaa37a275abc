fn value(text: Str) -> Value { Value.read(text) else panic("not a value") }

test "spellings that look the same are the same value" {
  expect value(" Bogota\u{301} ") == value("Bogotá")
  expect value("Bogota") != value("Bogotá")
}

test "a value is one line of 1 to 500 bytes" {
  expect Value.read("x".repeat(500)) is not none
  expect Value.read(each("", "  ", "a\nb", "a\u{1b}[2Jb")) is none
  expect Value.read("x".repeat(501)) is none
}

test "a value reads back as itself" (text: Text) {
  if Value.read(text) is some(read) { expect Value.read(read.written) == read }
}

test "a date is a real year, month or day" {
  expect value(each("1940", "1940-02", "1940-02-29")).is_date()
  expect not value(each("40", "1940-13", "1941-02-29", "1940-2-9", "spring 1940")).is_date()
}

test "a family has one spelling" {
  expect Family.of("Orchidaceae") is not none
  expect Family.of(each("orchidaceae", "ORCHIDACEAE", "Orchidaceae ", "")) is none
}
