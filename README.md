# Herbarium Trust Exchange

A server that takes corrections to specimens' names, places and dates from other herbaria. It weighs
rival batches by its curator's rankings for each source and plant family, applies the clear winners,
holds ties for the curator, and tells its peers what it adopted.

## Running it

    stet build
    export CURATOR_TOKENS=ana:ana-0123456789abcdef
    export PEER_TOKENS=kew:kew-0123456789abcdef,paris:paris-0123456789abcdef
    NO_TLS=1 tmp/main --listen 127.0.0.1:7400

For real use, make each token from 16 random bytes, and set `TLS_CERT` and `TLS_KEY` to PEM files in
place of `NO_TLS`. The data is kept in `./data`, or the folder in `DATA`. To make corrections of your
own, list your herbarium as a peer too.

After you restore a backup, tell each peer that it must read the news from 0, send its batches again,
and repeat its withdrawals and confirmations too. Until it does, what it had withdrawn since the
backup is back in force. A repeated withdrawal holds whatever others have built on its batch by then,
so confirmations should come last. Any lock or unlock since the backup has to be made again too.

The first start on data from before there was backing weighs every batch again before it listens,
which took up to 11 s for a million corrections. Each verdict that changes is in the news. Once
this program has written to the data, you can't count on an earlier one opening it, so take a backup
first. Some earlier builds do open it if it has no lock.

To try it, in another bash:

    as() {
      exec 3<>/dev/tcp/127.0.0.1/7400
      printf '%s\n' '{"op":"hello","token":"'$1'-0123456789abcdef"}' "$2" >&3
      head -n 2 <&3 | tail -n 1
    }
    as ana '{"op":"catalog","specimens":[{"id":"Mutis-512","family":"Rubiaceae","name":"Cinchona sp."}]}'
    as ana '{"op":"rank","source":"kew","rank":5}'
    as ana '{"op":"rank","source":"paris","family":"Rubiaceae","rank":5}'
    as kew '{"op":"submit","id":"1","corrections":[{"specimen":"Mutis-512","field":"name","value":"Cinchona pubescens"}]}'
    # {"batch":"kew/1","verdict":"adopted","reasons":[]}
    as paris '{"op":"submit","id":"1","corrections":[{"specimen":"Mutis-512","field":"name","value":"Cinchona lancifolia"}]}'
    # {"batch":"paris/1","verdict":"held","reasons":[{"why":"tied","other":"kew/1","specimen":"Mutis-512","field":"name"}]}
    as ana '{"op":"accept","batch":"paris/1"}'
    # {"accepted":["paris/1"]}
    as kew '{"op":"news"}'
    # {"news":[{"batch":"kew/1","verdict":"rejected"},{"batch":"paris/1","verdict":"adopted"}],"next":5,"more":false}
    as kew '{"op":"specimen","specimen":"Mutis-512"}'
    # {"specimen":"Mutis-512","family":"Rubiaceae","name":{"value":"Cinchona lancifolia","from":"paris/1"}}

A peer can also give way on one field, so that the rest of its batch gets in:

    as ana '{"op":"catalog","specimens":[{"id":"Mutis-7","family":"Rubiaceae"}]}'
    as kew '{"op":"submit","id":"2","corrections":[{"specimen":"Mutis-7","field":"date","value":"1783"}]}'
    as paris '{"op":"submit","id":"2","corrections":[{"specimen":"Mutis-7","field":"date","value":"1784"},{"specimen":"Mutis-7","field":"place","value":"Mariquita"}]}'
    # {"batch":"paris/2","verdict":"held","reasons":[{"why":"tied","other":"kew/2","specimen":"Mutis-7","field":"date"}]}
    as paris '{"op":"withdraw","id":"2","corrections":[{"specimen":"Mutis-7","field":"date"}]}'
    # {"batch":"paris/2","verdict":"adopted","reasons":[]}
    as kew '{"op":"specimen","specimen":"Mutis-7"}'
    # {"specimen":"Mutis-7","family":"Rubiaceae","place":{"value":"Mariquita","from":"paris/2"},"date":{"value":"1783","from":"kew/2"}}

The curator can lock a field that isn't open to opinion, and it then shows just what its label says:

    as ana '{"op":"lock","specimen":"Mutis-512","field":"name"}'
    # {"ok":true}
    as kew '{"op":"submit","id":"3","corrections":[{"specimen":"Mutis-512","field":"name","value":"Remijia"}]}'
    # {"batch":"kew/3","verdict":"rejected","reasons":[{"why":"locked","specimen":"Mutis-512","field":"name"}]}
    as kew '{"op":"specimen","specimen":"Mutis-512"}'
    # {"specimen":"Mutis-512","family":"Rubiaceae","name":{"value":"Cinchona sp.","from":"label"},"locked":["name"]}

## How batches are weighed

A source's **rank** runs from 0 to 100, and is the one for the specimen's family in this herbarium's
catalog, or else the source's general one, or else 0. Two batches are **rivals** if they give one
field different values and neither builds on the other, however far back. A rival is a **threat** if
it ranks at least as high on any field that they dispute. A batch **revises** one that it builds on
if it changes a value of that batch's which its chain hadn't changed already.

- A batch is **rejected** if it builds on a rejected batch, if a threat is adopted, if its source has
  rank 0 for any of its corrections, or if it revises a higher-ranked source's unaccepted batch.
- Otherwise it's **held** while a threat or a batch that it builds on is held, or if it revises
  another source of equal rank or a batch that the curator accepted.
- Otherwise it's **adopted**. No verdict can be its own grounds, so two batches that threaten each
  other are both held until something else rejects one.
- The curator can reject any batch, or accept one, which then outranks every batch that isn't
  accepted and may revise anything. It still needs the batches that it builds on.
- Those are **backed** while the accept stands, however far back, unless they're accepted too. Take a
  field that a backed batch disputes with a rival that's neither accepted nor backed. If the rival
  ranks lower there, it's threatened as usual. Otherwise that field makes neither a threat, and the
  rival is at best held, unless the backed batch is rejected anyway. In all else a backed batch is
  weighed as any other, so the curator can still bring it down by accepting the rival.
- A batch is at best held if it gives any field the same value as a batch from its own source on
  which a curator's rejection stands, whichever arrived first. That doesn't apply if it's accepted or
  backed, or if the rejected batch builds on it, however far back.
- A source can **withdraw** corrections from its own batch, unless that has a ruling or is backed.
  Everything is then as if the batch had been sent without them. A batch with nothing left is
  rejected, and can't be accepted. A withdrawal is final and frees no quota, but the source may make
  the same correction in a new batch.
- Each batch from another source that already builds on that one, however far back, is then at best
  held until its own source **confirms** it, unless it's accepted or backed. A later withdrawal holds
  it again.
- The curator can **lock** a field, which then shows its label's value, or nothing if the label has
  none. A batch that gives it any other value is rejected, whole and with all that builds on it,
  whenever it arrived and even if it's accepted or backed. It can't be accepted, but its source can
  let the rest in by withdrawing that correction, as usual. A correction that gives just the label's
  value is weighed and credited like any other.
- A lock isn't a ruling, so it makes nothing a repeat and bars no withdrawal. It outlasts cataloguing
  the specimen again, and then guards the new label. That can replace a locked value, but to empty
  one the curator unlocks it first. Once a lock is lifted, everything is as if the field had never been
  locked, with the same rulings.

Verdicts are revisited whenever a batch arrives, is withdrawn from or is confirmed, or a ranking, a
ruling, a family, a lock or a locked field's label changes.

A value is credited to one of the field's adopted corrections, leaving out any that an adopted batch
builds on and gives another value. `from` names the one whose source ranks highest for the specimen
today, and among equals the first to arrive.

## The protocol

Each request is one line of JSON over TCP, and gets one line back. The first must be
`{"op":"hello","token":…}`. A `?` marks an optional field.

| Who | `op` | Fields | What it does |
|-|-|-|-|
| peer | `submit` | `id`, `builds_on?`, `corrections` of `specimen`, `field`, `value` | Records the batch as `source/id`, and gives its verdict and reasons. It's safe to send again |
| peer | `withdraw` | `id`, `corrections?` of `specimen`, `field` | Withdraws those corrections from its own batch, or all of them if there's no list, and replies as `submit` does. It's safe to send again |
| peer | `confirm` | `id` | Lifts the `base_changed` hold on its own batch, and on its own batches that this builds on, and replies as `submit` does |
| all | `batch` | `batch` | Gives its verdict, reasons, ruling and contents |
| all | `specimen` | `specimen` | Gives its values, each `from` a batch or the `label`. If any fields are locked, `locked` lists them in the order name, place, date |
| all | `trace` | `specimen`, `field` | Gives every correction to the field, with its batch and verdict |
| all | `news` | `after?` | Gives the verdicts that are new or changed. Pass `next` as `after` next time, at once if `more` is true |
| all | `follow` | `after?` | The same, and then sends more lines of news as it happens, until your next request |
| curator | `catalog` | `specimens` of `id`, `family`, `name?`, `place?`, `date?` | Adds specimens, or replaces their families and labels. It's `blocked` if a locked field would lose its value. If a specimen is listed twice, its last entry counts |
| curator | `rank` | `source`, `family?`, `rank` | Sets a ranking |
| curator | `unrank` | `source`, `family?` | Removes one |
| curator | `rankings` | | Lists them |
| curator | `held` | `after?` | Lists the held batches and why, 50 at a time. Pass `next` as `after` |
| curator | `accept` | `batch` | Accepts it, and whatever it builds on that isn't adopted or would fall even when backed |
| curator | `reject` | `batch` | Rejects it, and so all that builds on it |
| curator | `reopen` | `batch` | Takes back the ruling on it |
| curator | `lock` | `specimen`, `field` | Locks the field to its label. It's safe to send again |
| curator | `unlock` | `specimen`, `field` | Lifts the lock, if there is one |

A `field` is `name`, `place` or `date`, and a date is like `1940`, `1940-02` or `1940-02-29`. A
reason's `why` is `tied`, `outranked`, `builds_on`, `untrusted`, `ruled_out`, `revises_more_trusted`,
`revises_equally_trusted`, `revises_accepted`, `upsets_accepted`, `repeats_ruled_out`, `base_changed`,
`withdrawn` or `locked`, and `other` is the batch in the way.

`batch` and `trace` still list a withdrawn correction, with `withdrawn` giving the time, and in a
trace its `verdict` is `withdrawn`. A batch that loses a correction takes a new place in the news,
where from then on `withdrawn` says how many it has lost in all.

A refusal is `{"error":…,"message":…}`, with a code from src/refusal.stet, and changes nothing. After
`unsure`, or no reply, a write may have been saved, so send it again.

A line may have 8 MiB, a list 1,000 items and a value 500 bytes. Each peer may correct one field of a
specimen 20 times, and send 200,000 corrections and `builds_on` links in all (`--quota N`). A
connection that sends nothing for five minutes is closed, so a follower should repeat its `follow`.

A value or a label can't be blank. It's blank if it has only spaces, default-ignorable characters,
format characters (category Cf), U+2800, U+FFFC and U+1D159. That's the limit: any other value is
taken, however it prints. A blank that an earlier build saved is still shown.

## Time and memory

Each caller's reads are answered one at a time, however many connections it has, and so are its
writes. While one peer read a large batch on 1,000 connections, the others waited under 0.1 s. The
server takes one connection for each 2 MB of its memory limit, which is `STET_MEMORY` or else the
machine's. One address on the Internet may hold half of those, and a private one all of them.
A caller's connections aren't limited, so one peer can fill the server, and newcomers are then told
that it's full. The remedy is to take away that peer's token.

**Five peers at full quota need 4 GB,** with one correction to a batch. That was measured with short
values, and 100 tied ones on each of 10,000 fields. The data took 190 MB, but ranking a peer took the
server to 3.2 GB, for up to 10 s. One peer at full quota could be ranked within 512 MB, even with the
longest ids and values. A write that runs out of memory gets no reply.

With five peers at full quota, a write took up to 5 s if each field had few corrections, and 20 s if
10,000 fields had about 100 each. That grows with the square of a field's corrections, and nearer the
cube when they form one chain: a ranking over 20 such fields took 0.02 s at 200 corrections each, and
2 s at 800. Even a small batch takes as long as all the batches that it could upset. Other callers
wait for a write.

Sending a chain takes time in step with its length, so long as it differs from no earlier correction
to its fields: 3 s for 50,000 one-correction batches. These grow with about the square of the length:
- Sending a chain that outranks another peer's values took 17 s for 10,000 batches and 50 s for 20,000.
  If that peer's were a chain too, it took 104 s and 419 s.
- Sending a chain whose second half revises its first took 5 s for 10,000 and 23 s for 20,000.
- Withdrawing a chain batch by batch took 18 s for 5,000 and 69 s for 10,000, newest first. Oldest
  first, it took 29 s and 119 s.

The heaviest withdrawal that was tried took 14 s. It took 999 corrections, each of which revised 95
others, from under a chain of 445,000 batches. Confirming one peer's fifth of that chain took 1 s.
Locking or unlocking one field took up to 16 s, where a chain that revised 10,000 fields rested on it.

## What's proved, and what isn't

Throughout, two values are the same only if they match exactly, once they're trimmed and their accents
are composed. So one with an invisible character added is a different value, and isn't a repeat.

**Proved of everything that's saved,** whatever requests led to it, including any kind that's added
later (src/guarantees.stet, and the last two rules in `State.rules`):
- A batch is never adopted without all that it builds on, however far back.
- If two adopted batches give a field different values, one builds on the other.
- No verdict is stale. Each follows from today's ranks, families, rulings, locks and labels, and the
  verdicts on its bases and rivals (src/policy.stet).
- A batch is rejected for as long as the curator's rejection stands. So is one whose source has rank 0
  for any of its corrections, unless it's accepted.
- A batch that gives a locked field anything but its label's value is rejected, even if it's accepted.
- A locked field whose label has a value is never left without one.
- A batch never wins against a rival of equal or higher rank, unless it's accepted, or it's backed and
  the rival is neither accepted nor backed, or the rival is rejected for some other reason.
- Two rivals of equal rank are both held, unless one is accepted or is rejected for some other reason,
  or just one is backed.
- A rival of a backed batch is never adopted, unless it's accepted or backed too, or the backed
  batch is rejected.
- A batch that repeats a correction of its source's that the curator rejected is never adopted,
  unless it's accepted or backed, or the rejected batch builds on it.
- Revising another source's value takes a higher rank, or the curator. Unless the curator accepted
  one of the two, revising an equal is at best held, and revising a better source is rejected.
- A withdrawn correction never gives a field its value or disputes one, and revises nothing, nor does
  anything revise it. A batch with nothing left is rejected.
- A batch that awaits its source's confirmation is never adopted, unless it's accepted or backed.
- A clear winner is adopted. That's a batch with no ruling, whose bases are adopted, and which:
  - has something left, and awaits no confirmation
  - has no correction that ranks 0, contradicts a lock or repeats what the curator rejected
  - outranks every correction that it differs from, none of which is accepted or a backed rival.
- Corrections that agree never stand in each other's way, except as a repeat of a rejected one.
- The server's own records of what revises what, which batches are backed, and which repeats a
  rejected batch builds on, always match the batches and rulings (src/lineage.stet, src/backing.stet
  and src/repeats.stet).

**Proved of single requests:**
- A new batch is stored under its sender's name, with just the corrections and bases that were sent.
- A withdrawal takes just the corrections that it covers, from its sender's own batch, and every other
  keeps its value. It takes none from a batch that has a ruling or is backed. If it takes any, the
  batches that other sources have built on that one must be confirmed, and it adds no others to that
  wait. If it takes none, it changes nothing.
- A confirmation ends that wait for just the sender's own batches in the chain that it names.
- Only a withdrawal changes what's withdrawn, and only those two change what awaits confirmation.
- No `submit`, `withdraw` or `confirm` changes the catalog, a ranking, a ruling or the verdict on an
  accepted batch.
- A value that's shown is the one that the credited batch gave that field. That batch is adopted,
  and no adopted batch has replaced its correction. No other such batch ranks higher, or ranks the
  same and arrived earlier. If no adopted batch corrects the field, the value is the label's.
- Each correction that's left in an adopted batch is shown, unless an adopted batch that builds on it
  has replaced that.
- A locked field shows its label's value, or nothing if the label has none, and `locked` lists just
  the fields that are locked.
- A `lock` or an `unlock` sets just that field's lock, and changes no catalog entry, ranking or ruling,
  nor anything that a peer sent. No other request changes a lock.
- A curator's `catalog` is refused just if a specimen's last entry would take a locked field's value
  away, and then changes nothing. The refusal's code and message are only tested.
- The verdict that's given with a batch's reasons is the one that's stored for it.
- A catalog entry or a ranking is stored as given, and so is whether a batch is accepted or rejected.
  A `reject` or a `reopen` doesn't change that for any other batch. That these requests leave the
  rest of the catalog, rankings and rulings alone is only tested.
- An `accept` that isn't refused leaves its batch adopted. A curator's later request can still bring
  it down: a lock, say, or a ranking or a ruling that stops one of its bases.
- Among the batches that one change revisits, no verdict rests on circular grounds, as it would if one
  side of a tie were adopted just because the other was rejected for losing to it (src/verdicts.stet).

**Where the proofs stop.** They start from an empty store, or from the earlier program's data once
it's weighed again (src/upgrade.stet). That assumes that its batches, catalog and rulings are sound,
and nothing checks those, or hand-edited data, at startup. They assume that the store's tables and
indexes work. They begin at a parsed request from a signed-in caller and end before the reply is
written, so they don't cover sign-in, JSON, tidying and checking values, or src/talk.stet passing on
the right arguments. They don't say that a request is ever answered, how much time or memory it takes,
or that a fair one isn't refused.

**Checked on every change,** which isn't saved if one is broken: no batch is adopted without its
bases, no two rivals are both adopted, no batch is removed or left without a verdict, nothing that a
peer sent is altered except by being marked as withdrawn, no withdrawal is undone, and every change
of verdict takes a new place in the news.

**Only tested,** against a plain model on random histories of names, places, dates, labels, families,
ranks, rulings, locks, withdrawals and confirmations:
- the reasons, the history in a trace, and what a peer reads in the news
- which bases an `accept` covers, and when it's blocked
- that fair batches and withdrawals are taken, and a batch isn't held for a withdrawal that came
  before it
- that no verdict comes to rest on circular grounds over several changes, that arrival order doesn't
  otherwise change a verdict, and that a lock leaves no mark on one once it's lifted.

Other tests cover sign-in and roles, including that a peer can't lock or unlock. They also cover what
`batch`, `held` and `rankings` list, batches that are sent again, quotas, the times of withdrawals,
paging, callers that act at once or crowd others out, crashes and bad disks, and that old data is
weighed again before the server listens. Which values are blank is tested on every character. Scripts
test that one caller's reads don't hold up the others, that a peer can be distrusted in 512 MB, and that
an agreeing chain is quick to send. Those in slow/ measure the heavy loads described above.
