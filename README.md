# Herbarium Trust Exchange

A server that takes corrections to specimens' names, places and dates from other herbaria. It weighs
rival batches by its curator's rankings for each source and plant family, applies the clear winners,
holds ties for the curator, and tells its peers what it adopted.

## Running it

    stet build
    export CURATOR_TOKENS=ana:ana-0123456789abcdef
    export PEER_TOKENS=kew:kew-0123456789abcdef,paris:paris-0123456789abcdef
    NO_TLS=1 tmp/main --listen 127.0.0.1:7400

For real use, make each token from 16 random bytes, and set `TLS_CERT` and `TLS_KEY` to PEM files in
place of `NO_TLS`. The data is kept in `./data`, or the folder in `DATA`. To make corrections of your
own, list your herbarium as a peer too.

Then, in another bash:

    as() {
      exec 3<>/dev/tcp/127.0.0.1/7400
      printf '%s\n' '{"op":"hello","token":"'$1'-0123456789abcdef"}' "$2" >&3
      head -n 2 <&3 | tail -n 1
    }
    as ana '{"op":"catalog","specimens":[{"id":"Mutis-512","family":"Rubiaceae","name":"Cinchona sp."}]}'
    as ana '{"op":"rank","source":"kew","rank":5}'
    as ana '{"op":"rank","source":"paris","family":"Rubiaceae","rank":5}'
    as kew '{"op":"submit","id":"1","corrections":[{"specimen":"Mutis-512","field":"name","value":"Cinchona pubescens"}]}'
    # {"batch":"kew/1","verdict":"adopted","reasons":[]}
    as paris '{"op":"submit","id":"1","corrections":[{"specimen":"Mutis-512","field":"name","value":"Cinchona lancifolia"}]}'
    # {"batch":"paris/1","verdict":"held","reasons":[{"why":"tied","other":"kew/1","specimen":"Mutis-512","field":"name"}]}
    as ana '{"op":"accept","batch":"paris/1"}'
    # {"accepted":["paris/1"]}
    as kew '{"op":"news"}'
    # {"news":[{"batch":"kew/1","verdict":"rejected"},{"batch":"paris/1","verdict":"adopted"}],"next":5,"more":false}
    as kew '{"op":"specimen","specimen":"Mutis-512"}'
    # {"specimen":"Mutis-512","family":"Rubiaceae","name":{"value":"Cinchona lancifolia","from":"paris/1"}}

## How batches are weighed

A source's **rank** runs from 0 to 100, and is the one for the specimen's family in this herbarium's
catalog, or else the source's general one, or else 0. Two batches are **rivals** if they give one
field different values and neither builds on the other, however far back. A rival is a **threat** if
it ranks at least as high on any field that they dispute. A batch **revises** one that it builds on
if it changes a value of that batch's which its chain hadn't changed already.

- A batch is **rejected** if it builds on a rejected batch, if a threat is adopted, if its source has
  rank 0 for any of its corrections, or if it revises a higher-ranked source's unaccepted batch.
- Otherwise it's **held** while a threat or a batch that it builds on is held, or if it revises
  another source of equal rank or a batch that the curator accepted.
- Otherwise it's **adopted**. No verdict can be its own grounds, so two batches that threaten each
  other are both held until something else rejects one.
- The curator can reject any batch, or accept one, which then outranks every batch that isn't
  accepted and may revise anything. It still needs the batches that it builds on.

Verdicts are revisited whenever a batch arrives, or a ranking, a ruling or a family changes.

## The protocol

Each request is one line of JSON over TCP, and gets one line back. The first must be
`{"op":"hello","token":…}`. A `?` marks an optional field.

| Who | `op` | Fields | What it does |
|-|-|-|-|
| peer | `submit` | `id`, `builds_on?`, `corrections` of `specimen`, `field`, `value` | Records the batch as `source/id`, and gives its verdict and reasons. It's safe to send again |
| all | `batch` | `batch` | Gives its verdict, reasons, ruling and contents |
| all | `specimen` | `specimen` | Gives its values, each `from` a batch or the `label` |
| all | `trace` | `specimen`, `field` | Gives every correction to the field, with its batch and verdict |
| all | `news` | `after?` | Gives the verdicts that are new or changed. Pass `next` as `after` next time, at once if `more` is true |
| all | `follow` | `after?` | The same, and then sends more lines of news as it happens, until your next request |
| curator | `catalog` | `specimens` of `id`, `family`, `name?`, `place?`, `date?` | Adds specimens, or replaces their families and labels |
| curator | `rank` | `source`, `family?`, `rank` | Sets a ranking |
| curator | `unrank` | `source`, `family?` | Removes one |
| curator | `rankings` | | Lists them |
| curator | `held` | `after?` | Lists the held batches and why, 50 at a time. Pass `next` as `after` |
| curator | `accept` | `batch` | Accepts it, and whatever it builds on that isn't adopted |
| curator | `reject` | `batch` | Rejects it, and so all that builds on it |
| curator | `reopen` | `batch` | Takes back the ruling on it |

A `field` is `name`, `place` or `date`, and a date is like `1940`, `1940-02` or `1940-02-29`. A
reason's `why` is `tied`, `outranked`, `builds_on`, `untrusted`, `ruled_out`, `revises_more_trusted`,
`revises_equally_trusted` or `revises_accepted`, and `other` is the batch in the way.

A refusal is `{"error":…,"message":…}`, with a code from src/refusal.stet, and changes nothing. After
`unsure`, or no reply, a write may have been saved, so send it again.

A line may have 8 MiB, a list 1,000 items and a value 500 bytes. Each peer may correct one field of a
specimen 20 times, and send 200,000 corrections and `builds_on` links in all (`--quota N`). A
connection that sends nothing for five minutes is closed, so a follower should repeat its `follow`.
With five peers at full quota, the slowest request took about two seconds, and other writes wait for it.

## What's proved, and what isn't

**Proved,** given which batches build on and threaten which, and which are barred or must wait
(src/verdicts.stet):
- A batch is adopted only with all that it builds on, and never beside a threat.
- A tie is never broken: a batch loses only to a rival that it doesn't threaten in turn.
- A batch isn't left held if its bases and threats call for adopting or rejecting it.

**Proved,** given two corrections to one field and their ranks (src/contests.stet):
- A rival is a threat exactly when it's at least as trusted, and the curator's choice beats any rank.
- Revising another source's value takes a higher rank, or the curator.

**Checked on every change,** which isn't saved if one is broken: no batch is adopted without its
bases, no two rivals are both adopted, and no batch is ever altered or removed.

**Only tested:** looking up ranks, working out who builds on, revises and disputes whom, passing
that between the two proved parts, and choosing which verdicts to revisit. So are the values and
sources shown, the news, and that arrival order doesn't change a verdict. All of these are compared
with a plain model on random histories. Other tests cover the reasons, sign-in and roles, callers
that act at once, and crashes and bad disks. slow/full_quota.py times the heaviest loads.
