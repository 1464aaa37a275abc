// Tells peers what was adopted. A batch that gets a new verdict or loses a correction takes the
// next position in the news, and gives up its old one, so the news is never longer than the list of
// batches.
import json { Json }
import ./refusal { Refusal }
import ./state { State }
import ./verdicts { Verdict }
import ./vocabulary { BatchId }

const items_per_page = 1_000

// `withdrawn` is how many corrections the batch has lost in all, if any.
pub data Item { batch: BatchId, verdict: Verdict, withdrawn: Size? }

// `next` is the `after` to ask with next time. A reader is up to date when `more` is false.
pub data Page is Json { news: List<Item>, next: Size, more: Bool }

pub fn page(state: State, after: Size) -> Page {
  // The data may have been restored from a backup, and the reader would then miss some verdicts.
  if after > state.latest_news {
    fail Refusal(:bad_request, "the news ends at {state.latest_news}, so read it again from 0")
  }

  rows = state.news_after(after, items_per_page)
  next = rows.last()?.1.position else after
  Page {
    news: rows.map(((number, standing)) => {
      lost = state.withdrawn_count(number)
      Item {
        batch: state.id_of(number),
        verdict: standing.verdict,
        withdrawn: if lost > 0 { lost } else { none },
      }
    }),
    next,
    more: next < state.latest_news,
  }
}
