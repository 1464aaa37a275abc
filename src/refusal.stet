// Why a request was refused. A refused request changes nothing.
import json { Json }

pub type Code =
  | bad_request         // It isn't a request, or one of its fields is malformed.
  | bad_token           // The first line isn't a hello with a known token.
  | forbidden           // The caller's role doesn't allow it.
  | unknown_specimen    // The herbarium doesn't hold that specimen.
  | unknown_batch       // That batch hasn't arrived here.
  | unknown_correction  // The batch never had that correction.
  | id_in_use           // The source has already sent a different batch with that id.
  | over_quota          // The source has sent too much.
  | blocked             // A ruling, a lock or another batch bars an accept, withdrawal or catalog.
  | too_long            // The line is over the size limit.
  | unavailable         // The server can't do it now, and nothing was saved.
  | unsure              // It may have been saved, so this one isn't a refusal. Send it again.

pub data Refusal is Json { error: Code, message: Text }

pub fn Refusal.new(error: Code, take message: Text) -> Refusal { Refusal { error, message } }
