// Tells peers what was adopted. Each new or changed verdict takes the next position in the news,
// and gives up its old one, so the news is never longer than the list of batches.
import json { Json }
import ./refusal { Refusal }
import ./state { State }
import ./verdicts { Verdict }
import ./vocabulary { BatchId }

const items_per_page = 1_000

pub data Item { batch: BatchId, verdict: Verdict }

// `next` is the `after` to ask with next time. A reader is up to date when `more` is false.
pub data Page is Json { news: List<Item>, next: Size, more: Bool }

pub fn page(state: State, after: Size) -> Page {
  // The data may have been restored from a backup, and the reader would then miss some verdicts.
  if after > state.latest_news {
    fail Refusal(:bad_request, "the news ends at {state.latest_news}, so read it again from 0")
  }

  rows = state.news_after(after, items_per_page)
  next = rows.last()?.1.position else after
  Page {
    news: rows.map(((number, standing)) => Item {
      batch: state.id_of(number),
      verdict: standing.verdict,
    }),
    next,
    more: next < state.latest_news,
  }
}
