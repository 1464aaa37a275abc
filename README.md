# Herbarium Trust Exchange

A herbarium's pressed plants have duplicates in collections around the world, and those collections
often learn of a better name, place or date. This server takes their corrections and decides which to
adopt, going by how far its own curator trusts each of them.

Each of those collections is a **peer**. It sends its corrections in **batches**, and is their
**source**. A batch may **build on** earlier ones, which are its **bases**, and together they form a
**chain**. Every batch gets one **verdict**, so it's adopted, rejected or held as a whole. A clear
winner is adopted at once, and a tie is held for the curator. Peers read the verdicts in the **news**,
and every value can be traced to its batch or to the specimen's own **label**.

## Try it

Build the server, and start it with one curator and two peers:

```sh
stet build
export CURATOR_TOKENS=ana:ana-0123456789abcdef
export PEER_TOKENS=kew:kew-0123456789abcdef,paris:paris-0123456789abcdef
NO_TLS=1 tmp/main --listen 127.0.0.1:7400
```

Then paste this into another bash. Ana catalogs a specimen and trusts Kew and Paris equally. They
disagree about its name, so she has to choose. Each reply is shown as a comment.

```sh
as() {
  exec 3<>/dev/tcp/127.0.0.1/7400
  printf '%s\n' '{"op":"hello","token":"'$1'-0123456789abcdef"}' "$2" >&3
  head -n 2 <&3 | tail -n 1
}
as ana '{"op":"catalog","specimens":[{"id":"Mutis-512","family":"Rubiaceae","name":"Cinchona sp."}]}'
# {"ok":true}
as ana '{"op":"rank","source":"kew","rank":5}'
# {"ok":true}
as ana '{"op":"rank","source":"paris","family":"Rubiaceae","rank":5}'
# {"ok":true}
as kew '{"op":"submit","id":"1","corrections":[{"specimen":"Mutis-512","field":"name","value":"Cinchona pubescens"}]}'
# {"batch":"kew/1","verdict":"adopted","reasons":[]}
as paris '{"op":"submit","id":"1","corrections":[{"specimen":"Mutis-512","field":"name","value":"Cinchona lancifolia"}]}'
# {"batch":"paris/1","verdict":"held","reasons":[{"why":"tied","other":"kew/1","specimen":"Mutis-512","field":"name"}]}
as ana '{"op":"accept","batch":"paris/1"}'
# {"accepted":["paris/1"]}
as kew '{"op":"news"}'
# {"news":[{"batch":"kew/1","verdict":"rejected"},{"batch":"paris/1","verdict":"adopted"}],"next":5,"more":false}
as kew '{"op":"specimen","specimen":"Mutis-512"}'
# {"specimen":"Mutis-512","family":"Rubiaceae","name":{"value":"Cinchona lancifolia","from":"paris/1"}}
```

## Running it for real

Make each token from 16 random bytes, and set `TLS_CERT` and `TLS_KEY` to PEM files in place of
`NO_TLS`. To make corrections of your own, list your herbarium as a peer too.

The data is kept in `./data`, or in the folder that `DATA` names. Take a backup before you move to a
new build, since an earlier one may not open the data afterward. If the data is from before there was
backing, every batch is weighed again before the server listens, and any new verdict is in the news.

After you restore a backup, make any later locks and unlocks again. Tell each peer to read the news
from 0, and to send again its batches, then its withdrawals, and last its confirmations. Until it
does, what it had withdrawn since the backup is back in force.

## How batches are weighed

No verdict is final. Each is revisited whenever anything that it rests on changes.

### Trust

The curator gives each source a **rank** from 0 to 100. The rank for the specimen's family in this
herbarium's catalog counts first, and then the source's general one. A source with neither ranks 0.

Two batches are **rivals** if they give one field different values and neither builds on the other,
however far back. That's so even if they have the same source. A rival is a **threat** if it ranks at
least as high on any field that they dispute. A batch **revises** one that it builds on if it changes
a value of that batch's which its chain hadn't changed already.

- A batch is **rejected** if it builds on a rejected batch, if a threat is adopted, if its source has
  rank 0 for any of its corrections, or if it revises a higher-ranked source's unaccepted batch.
- Otherwise it's **held** while a threat or a base is held, or if it revises another source of equal
  rank or a batch that the curator accepted.
- Otherwise it's **adopted**. No verdict can be its own grounds, so two batches that threaten each
  other are both held until something else rejects one.

A field shows an adopted correction that no adopted batch has replaced, by building on it and giving
another value. If there are several, they agree. The credit then goes to the source that ranks highest
for the specimen today, and among equals to the first to arrive. If there are none, it shows its label.

### Rulings

The curator can **reject** or **accept** any batch, and **reopen** it to take that **ruling** back. An
accepted batch outranks every batch that isn't accepted, and may revise anything.

It still needs all that it builds on, however far back, so those batches are **backed** while the accept
stands, unless they're accepted too. Backing protects a batch from a rival that's neither accepted nor
backed. On a field where that rival ranks lower, the backed batch is a threat to it as usual. On any
other, neither is a threat, and the rival is at best held unless the backed batch is rejected anyway.
In all else a backed batch is weighed like any other, so accepting the rival still brings it down.

A batch that the curator rejected is **ruled out**. Any other from the same source that gives a field
the same value is a **repeat**, whichever arrived first, unless the ruled-out batch builds on it. A
repeat is at best held, unless it's accepted or backed.

### Withdrawals

A source can **withdraw** corrections from its own batch, unless that has a ruling or is backed.
Everything is then as if the batch had been sent without them. A batch with nothing left is rejected,
and can't be accepted. A withdrawal is final, but the source may make the correction in a new batch.

Other sources may have built on that batch as it was, directly or not. Each of their batches is at best
held until its source **confirms** it, unless it's accepted or backed. A later withdrawal holds it again.

### Locks

The curator can **lock** a field, which then shows its label's value, or nothing if the label has none.
A batch that gives it any other value is rejected, whenever it arrived and even if it's accepted or
backed. It can't be accepted, but its source can let the rest in by withdrawing that correction, as
usual. A correction that gives just the label's value is weighed and credited like any other.

A lock outlasts cataloguing the specimen again, and then guards the new label. It isn't a ruling, and
once it's lifted, everything is as if the field had never been locked, with the same rulings.

## What may surprise you

- **Taking back an accept leaves its bases accepted.** An `accept` may rule on several batches, even
  from a source of rank 0, but `reopen` and `reject` rule on one. Keep the list in the accept's reply,
  and reopen each batch in it.
- **Accepting the start of a chain can hold its accepted end.** A link that revises the start now
  revises an accepted batch, so it's held with all that builds on it. Accept the end again.
- **A withdrawal can bring back a value that you rejected.** Say that a chain gives a name as a, b and
  then a again, and you reject its last batch. If b is withdrawn, the first batch's a is shown.
- **An invisible character makes a different value.** Values are compared exactly, once they're trimmed
  and their accents are composed. So a rejected name with U+200B added isn't a repeat, and can be adopted.
- **A misspelled ranking is taken silently.** Ranking the source `kwe` or the family `Rubiacae` gets
  `{"ok":true}` and changes no verdict. Check what `rankings` lists.
- **A held repeat of a ruled-out value still holds a less trusted rival,** until you rule on one of them.
- **A `confirm` also covers a withdrawal that its sender hasn't read yet.** So a peer should look at the
  bases again before it confirms, even if it's only sending a `confirm` again.
- **After a restore, an old `after` is refused only until the news has grown that far.** From then on,
  a peer that wasn't told to read from 0 misses news with no error.

## The protocol

Each request is one line of JSON over TCP, and gets one line back. The first must be
`{"op":"hello","token":…}`. A `?` marks an optional field.

| Who | `op` | Fields | What it does |
|-|-|-|-|
| peer | `submit` | `id`, `builds_on?`, `corrections` of `specimen`, `field`, `value` | Records the batch as `source/id`, and gives its verdict and reasons. It's safe to send again |
| peer | `withdraw` | `id`, `corrections?` of `specimen`, `field` | Withdraws those corrections from its own batch, or all of them if there's no list, and replies as `submit` does. It's safe to send again |
| peer | `confirm` | `id` | Lifts the `base_changed` hold on its own batch, and on its own batches that this builds on, and replies as `submit` does |
| all | `batch` | `batch` | Gives its verdict, reasons, ruling and contents |
| all | `specimen` | `specimen` | Gives its values, each `from` a batch or the `label`. If any fields are locked, `locked` lists them in the order name, place, date |
| all | `trace` | `specimen`, `field` | Gives every correction to the field, with its batch and verdict |
| all | `news` | `after?` | Gives the verdicts that are new or changed. Pass `next` as `after` next time, at once if `more` is true |
| all | `follow` | `after?` | The same, and then sends more lines of news as it happens, until your next request |
| curator | `catalog` | `specimens` of `id`, `family`, `name?`, `place?`, `date?` | Adds specimens, or replaces their families and labels. It's `blocked` if a locked field would lose its value. If a specimen is listed twice, its last entry counts |
| curator | `rank` | `source`, `family?`, `rank` | Sets a ranking |
| curator | `unrank` | `source`, `family?` | Removes one |
| curator | `rankings` | | Lists them |
| curator | `held` | `after?` | Lists the held batches and why, 50 at a time. Pass `next` as `after` |
| curator | `accept` | `batch` | Accepts it, and whatever it builds on that isn't adopted or would fall even when backed |
| curator | `reject` | `batch` | Rejects it, and so all that builds on it |
| curator | `reopen` | `batch` | Takes back the ruling on it |
| curator | `lock` | `specimen`, `field` | Locks the field to its label. It's safe to send again |
| curator | `unlock` | `specimen`, `field` | Lifts the lock, if there is one |

A `field` is `name`, `place` or `date`, and a date is like `1940`, `1940-02` or `1940-02-29`. A
reason's `why` is `tied`, `outranked`, `builds_on`, `untrusted`, `ruled_out`, `revises_more_trusted`,
`revises_equally_trusted`, `revises_accepted`, `upsets_accepted`, `repeats_ruled_out`, `base_changed`,
`withdrawn` or `locked`, and `other` is the batch in the way.

`batch` and `trace` still list a withdrawn correction, with `withdrawn` giving the time, and in a
trace its `verdict` is `withdrawn`. A batch that loses a correction takes a new place in the news,
where from then on `withdrawn` says how many it has lost in all.

A refusal is `{"error":…,"message":…}`, with a code from src/refusal.stet, and changes nothing. After
`unsure`, or no reply, a write may have been saved, so send it again.

## Limits

- A line may have 8 MiB, a list 1,000 items and a value 500 bytes.
- Each peer may correct one field of a specimen 20 times, and send 200,000 corrections and `builds_on`
  links in all, which `--quota N` changes. A withdrawn correction still counts toward both.
- A value or a label can't be blank. It's blank if it has only spaces, default-ignorable characters,
  format characters (category Cf), U+2800, U+FFFC and U+1D159. Any other is taken, however it prints.
- A connection that sends nothing for five minutes is closed, so a follower should repeat its `follow`.
- Each caller's reads are answered one at a time, however many connections it has, and so are its writes.
- The server takes one connection for each 2 MB of its memory limit, which is `STET_MEMORY` or else the
  machine's. One address on the Internet may hold half of those, and a private one all of them.

**One caller's connections aren't limited, so a peer can fill the server.** At 512 MB that takes about
250. Callers who are signed in are still answered, but until some close, a new connection gets
`{"error":"unavailable","message":"the server is full, so try again later"}`. Peers are known, so one
that abuses this can lose its token.

## Time and memory

A write takes as long as all the batches that it could upset, and other callers wait for it. A write
that runs out of memory gets no reply. **Five peers at full quota need 4 GB,** even with short values,
though one can be ranked in 512 MB.

The scripts below measured these times on a four-core machine. To run one, start it in an empty folder,
with the built server's path in `PROGRAM` and a free port in `PORT`.

| Load | Time | Script |
|-|-|-|
| Sending a chain of 50,000 batches that differs from no earlier correction | 3 s | test/agreeing_chain.py |
| The slowest single writes, with five peers at full quota | 10 s | slow/full_quota.py |
| A ranking over 20 fields, each with a chain of 200 corrections, or of 800 | 0.02 s, or 2 s | slow/known_costs.py |
| Sending a chain of 10,000 that outranks separate batches, or another chain | 13 s, or 2 minutes | slow/known_costs.py |
| Withdrawing a chain of 10,000, a batch at a time | 1 to 2 minutes | slow/known_costs.py |

The last two grow with about the square of the chain's length, and so does sending a chain that revises
its own values from far back.

## What's proved, and what's only tested

`stet prove` checks the proofs, and `stet test --scripts` runs the tests.

**These are proved of everything that's saved,** whatever requests led to it:
- A batch is never adopted without all that it builds on, and two rivals are never both adopted.
- No verdict is stale. Each follows from today's ranks, families, rulings, locks and labels, and from
  the verdicts on its bases and rivals.
- A batch is rejected if it's ruled out, has nothing left or contradicts a lock. So is one whose source
  has rank 0 for any of its corrections, unless it's accepted.
- A batch never wins against a rival of equal or higher rank, unless it's accepted, its backing protects
  it, or the rival is rejected for some other reason.
- Two rivals of equal rank are both held, unless one is accepted or is rejected for some other reason,
  or just one is backed.
- A repeat, a batch that awaits confirmation, and a rival of a backed batch that isn't rejected are
  never adopted, unless they're accepted or backed themselves.
- Revising another source's value takes a higher rank, or the curator's accept. If neither batch is
  accepted, revising a better source is rejected.
- A withdrawn correction never gives a field its value, and has no part in any dispute or revision.
- A locked field whose label has a value is never left without one.
- Corrections that agree never stand in each other's way, except as a repeat.
- A clear winner is adopted. That's a batch with no ruling and with adopted bases, which outranks every
  correction that it differs from, and which nothing else above stands against: another batch's ruling
  or backing, a lock, a withdrawal or a rank of 0.

**These are proved of single requests:**
- A new batch is stored under its sender's name, with just the corrections and bases that were sent.
- A withdrawal takes just the corrections that it covers, from its sender's own batch, and none from
  one that has a ruling or is backed. If it takes any, just the batches that other sources have built on
  that one start to await confirmation. If it takes none, it changes nothing.
- A confirmation ends that wait for just the sender's own batches in the chain that it names.
- No peer's request changes the catalog, a ranking, a ruling, a lock or the verdict on an accepted batch.
- Apart from the verdicts, each of the curator's requests changes only the catalog, only the rankings,
  only the rulings or only the locks, and what it asked for is stored. A `lock` or `unlock` touches no
  other field's lock, and a `reject` or `reopen` doesn't change whether another batch is accepted or
  ruled out.
- A `catalog` is refused just if it would take a locked field's value away, and then changes nothing.
- An `accept` that isn't refused leaves its batch adopted, though the curator's later requests can still
  bring it down.
- A field's value and credit are as "Trust" says, so each correction that's left in an adopted batch is
  shown unless another has replaced it. A locked field shows its label, and `locked` lists just those.
- The verdict that's given with a batch's reasons is the one that's stored for it.
- Among the batches that one change revisits, no verdict is its own grounds.

**The proofs have limits.** They begin at a parsed request from a signed-in caller, and end before the
reply is written. So they don't cover sign-in, JSON, the checks on values, or handing each request to
the right function. They don't say that a request is ever answered, what it costs, or that a fair one
isn't refused. They assume that the store's tables and indexes work, and that any data from an earlier
build is sound. Nothing checks that, or hand-edited data, at startup.

**These are checked on every change,** which isn't saved if one is broken. No batch is adopted without
its bases or beside a rival, and none is removed or left without a verdict. Nothing that a peer sent is
altered, except by being marked as withdrawn, and no withdrawal is undone. Every change of verdict takes
a new place in the news.

**Everything else is only tested.** Random histories are compared with a plain model of the rules above.
That covers the reasons, traces and news, which bases an `accept` rules on and when it's blocked, and
that fair requests are taken. It also covers that a `catalog` or a `rank` leaves the other specimens and
rankings alone, and that neither the order of arrival, a lifted lock nor a series of changes leaves a
wrong verdict. Other tests cover sign-in and roles, the other replies, the limits, callers who act at
once or crowd others out, crashes, bad disks, old data, and this page's example and surprises.

To change the program, start with AGENTS.md, which has a map of the code and its words.
