// The requests, each of which is one line of JSON. README.md describes them.
import json { Json }
import ./refusal { Refusal }
import ./vocabulary { BatchId, Cell, Correction, Family, LocalId, Rank, Source, SpecimenId, Value }

const max_items = 1_000

// The first line on every connection.
type Greeting = hello(Hello)

Greeting is Json { tag = :member("op") }

data Hello { token: Text }

pub type Request =
  | catalog(Catalog)
  | rank(Ranking)
  | unrank(Unranking)
  | accept(AboutBatch)
  | reject(AboutBatch)
  | reopen(AboutBatch)
  | lock(Cell)
  | unlock(Cell)
  | rankings
  | held(HeldPage)
  | submit(Submission)
  | withdraw(Withdrawal)
  | confirm(Confirmation)
  | specimen(AboutSpecimen)
  | trace(Cell)
  | batch(AboutBatch)
  | news(NewsPage)
  | follow(NewsPage)

Request is Json { tag = :member("op") }

pub data Catalog { specimens: List<CatalogEntry> }
  where specimens.size <= max_items, "can have at most 1000 specimens"

pub data CatalogEntry { id: SpecimenId, family: Family, name: Value?, place: Value?, date: Value? }
  where date?.is_date() else true, "must have a date such as 1940, 1940-02 or 1940-02-29",
    (name?.is_visible() else true) and (place?.is_visible() else true), "can't have a blank value"

// Without a family, these are about every family that the source has no other ranking for.
pub data Ranking { source: Source, family: Family?, rank: Rank }
pub data Unranking { source: Source, family: Family? }

pub data Submission { id: LocalId, builds_on: List<BatchId> = [], corrections: List<Correction> }
  where builds_on.size <= max_items, "can build on at most 1000 batches",
    1 <= corrections.size <= max_items, "must have 1 to 1000 corrections",
    has_distinct_cells(corrections), "can correct a specimen's field only once",
    corrections.all(it => it.value.is_visible()), "can't have a blank value"

fn has_distinct_cells(corrections: [Correction]) -> Bool {
  Set.of(corrections.map(it => (it.specimen, it.field))).size == corrections.size
}

// Without `corrections`, it's all of them.
pub data Withdrawal { id: LocalId, corrections: List<Cell>? }
  where 1 <= (corrections?.size else 1) <= max_items, "must have 1 to 1000 corrections"

// Some clients write an empty list as null, which mustn't withdraw a whole batch for good.
Withdrawal is Json { null_is_none = false }

pub data Confirmation { id: LocalId }

pub data AboutSpecimen { specimen: SpecimenId }
pub data AboutBatch { batch: BatchId }
pub data NewsPage { after: Size = 0 }
pub data HeldPage { after: BatchId? }

pub fn parse_token(line: [u8]) -> Text {
  :hello(hello) = json.decode_strict<Greeting>(line) catch _ {
    fail Refusal(:bad_token, "the first line must be a hello with a token")
  }

  hello.token
}

pub fn parse(line: [u8]) -> Request {
  json.decode_strict<Request>(line) catch e { fail Refusal(:bad_request, e.public_message()) }
}
