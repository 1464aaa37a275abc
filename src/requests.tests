// Builds the lines that main.tests sends. Nothing is checked here, so they can be malformed too.
// A field is written as in "s1.name", and a correction as in "s1.name=Cinchona".
import json

pub fn hello(token: Str) -> Text { request("hello").put("token", token).finish() }

// ## A peer's writes

// The corrections are separated by spaces.
pub fn submit(id: Str, corrections: Str, on: [Str] = []) -> Text {
  objects = corrections.words().map(word => {
    [field, value] = word.split('=').list() else panic("not a correction")
    put_field(json.object(), field).put("value", value).finish()
  })

  batch = request("submit").put("id", id).raw_list("corrections", objects)
  if on.is_empty() { return batch.finish() }
  batch.texts("builds_on", on.map(base => Text(base))).finish()
}

// The fields are separated by spaces.
pub fn withdraw(id: Str, fields: Str) -> Text {
  objects = fields.words().map(field => put_field(json.object(), field).finish())
  request("withdraw").put("id", id).raw_list("corrections", objects).finish()
}

pub fn confirm(id: Str) -> Text { request("confirm").put("id", id).finish() }

// ## The curator's writes

// Each entry is written as in "id=s1 date=1783", and all are in one family.
pub fn catalog(entries: [Str], family: Str = "Rubiaceae") -> Text {
  objects = entries.map(entry => {
    var object = json.object().put("family", family)
    for word in entry.words() {
      [name, value] = word.split('=').list() else panic("not a member")
      object = object.put(name, value)
    }

    object.finish()
  })

  request("catalog").raw_list("specimens", objects).finish()
}

pub fn rank(source: Str, rank: Int, family: Str? = none) -> Text {
  ranking = request("rank").put("source", source).put("rank", rank)
  if family is some(named) { ranking.put("family", named).finish() } else { ranking.finish() }
}

pub fn unrank(source: Str) -> Text { request("unrank").put("source", source).finish() }

pub fn accept(batch: Str) -> Text { request("accept").put("batch", batch).finish() }

pub fn reject(batch: Str) -> Text { request("reject").put("batch", batch).finish() }

pub fn reopen(batch: Str) -> Text { request("reopen").put("batch", batch).finish() }

pub fn lock(field: Str) -> Text { put_field(request("lock"), field).finish() }

pub fn unlock(field: Str) -> Text { put_field(request("unlock"), field).finish() }

// ## Reads

pub fn get_specimen(id: Str) -> Text { request("specimen").put("specimen", id).finish() }

pub fn get_batch(batch: Str) -> Text { request("batch").put("batch", batch).finish() }

pub fn get_trace(field: Str) -> Text { put_field(request("trace"), field).finish() }

pub fn get_news(after: Int) -> Text { request("news").put("after", after).finish() }

fn request(op: Str) -> json.Writer { json.object().put("op", op) }

fn put_field(take object: json.Writer, field: Str) -> json.Writer {
  [specimen, name] = field.split('.').list() else panic("not a field")
  object.put("specimen", specimen).put("field", name)
}
