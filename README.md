# cassette

A Stet package for tests that talk to an outside service. Record the requests and replies once, and
on later runs answer from the recording. Identifiers that your code generates anew are carried into
the replies, and a request that wasn't recorded is told which entry is closest and how it differs.

Add it with `stet add PATH/TO/cassette local/cassette`.

```stet
import local/cassette { Field, IdSwap, Recording, Replay, Value, exact, field, id }
import json { Json }

data Request is Json { customer: Text, order: Text, item: Text }
data Reply is Json { order: Text, receipt: Text }

// What's compared. Leave out what changes and doesn't matter, such as a timestamp.
fn request_fields(request: Request) -> List<Field> {
  [field("item", exact(request.item)), field("order", id(request.order))]
}

// Requests with the same key have to arrive in their recorded order.
fn conversation(request: Request) -> Value { exact(request.customer) }

// Where a reply holds identifiers. Pass each through `ids` once.
fn swap_ids(edit reply: Reply, edit ids: IdSwap) {
  reply.order = ids.fresh(reply.order)
  reply.receipt = ids.fresh_within(reply.receipt)
}

fn main() {
  // Once, with the real service:
  var recording = Recording<Request, Reply>.new()
  recording.add(
    Request { customer: "ann", order: "k-41", item: "tea" },
    Reply { order: "k-41", receipt: "/receipts/k-41.pdf" },
  )

  saved = json.encode(recording)

  // On later runs:
  loaded = json.decode<Recording<Request, Reply>>(saved)
  var replay = Replay.new(loaded, request_fields, conversation, swap_ids)
  reply = replay.answer(Request { customer: "ann", order: "k-97", item: "tea" })
  Console.print(reply.receipt)  // /receipts/k-97.pdf
  replay.finish()  // This fails if an entry is unused or a request was refused.
}
```

If that request had asked for jam, `answer` would have failed with a `Miss`. Catch it, and
`Console.print("{miss}")` shows:

    no recorded reply for (conversation key: "ann", item: "jam", order: id "k-97")
      closest is entries[0] (conversation key: "ann", item: "tea", order: id "k-41")
      item: recorded "tea", got "jam"

demo/main.stet puts a recorder and a replay behind a port, so that the code under test is the same
for both. To try it, run `stet build demo/main.stet -o tmp/demo && tmp/demo`.

## Calls
| Call | What it does |
|-|-|
| `recording.add(request, reply)` | Appends an entry. With `is_repeatable: true`, it keeps answering until its conversation moves on. |
| `field(name, value)` | Names a part of a request. A name may repeat, as for headers or a path's segments. |
| `exact(text)` | A value that has to be the same on every run. |
| `id(text)` | A value that may be new on each run. It can be a conversation key too, as a session's id is. |
| `ids.fresh(text)` | What a recorded identifier is in this replay. |
| `ids.fresh_within(text)` | Swaps the identifiers inside a longer text, such as a URL or a body. It would also swap other text that looks like one, so use `fresh` for short ones such as "1". |
| `replay.answer(request)` | Returns the reply, or fails with a `Miss`. Its `closest` has the `differences`, and the entry's `position` in `replay.recording.entries`. |
| `replay.report()` | Lists the `unused` entries and the `misses` so far. |
| `replay.finish()` | Fails with that report, unless both lists are empty. |

If orders and users are numbered separately, give each a kind, as in `id(text, "order")`, and pass
the same kind to `fresh` and `fresh_within`. If one text holds both, list all its kinds in one call:

```stet
reply.url = ids.fresh_within(reply.url, "order", also: ["user"])
```

Each call stands alone: what it returns, and which identifiers its text holds, don't depend on other
calls. Where identifiers overlap in it, the leftmost wins, and then the longest.

`fresh_within` also finds an identifier that's percent-encoded, with every byte but ASCII letters,
digits and `-._~` written as `%XX` in capitals, and puts the fresh one in the same way. So
`?to=ann%2B41%40x.io` can become `?to=ann%2B97%40x.io`. Where the same stretch is one identifier as
it stands and another encoded, the one as it stands wins.

`swap_ids` runs more than once for a reply, the first time with no identifier changed. It has to
make the same calls every time: the same texts and kinds, in the same order, with none added or left
out. So pass each recorded text once, and sort or join afterwards. Otherwise `answer` panics, and
shows the first call that differs. Stet prints a panic's values in a test or a `--dev` build, and
leaves them out of other builds. An `IdSwap` can't be copied, so pass it to a helper with `edit`.

Requests and replies can be of any type that owns its data, as long as replies can be copied. Only
saving a recording as JSON needs them to be `Json`. The package uses no ports, so you store the
recording yourself. It holds whatever you add, so take passwords and tokens out first. Tasks can
share a replay through a `shared type`, as in tests/tasks.tests.

Loading and replaying 100,000 small entries takes a second or two. A miss compares the request with
every entry, which at that size takes about 0.2 s, or 8 s if the request holds a megabyte. A new
conversation key is compared with the sessions that open with the same exact fields, earliest first,
so it's slow if thousands of those can't take it because of their identifiers.

## Limits
- An identifier that a reply sends first can't be fresh later. It goes out as recorded, so a request
  that then brings a new one in its place is refused, even in another conversation.
- Sessions that open alike have to open in their recorded order, since the first reply goes out
  before anything tells them apart. To avoid that, have them differ in a field of the first request.
- One text can't tell user 7 from order 7. The first kind listed that changes it wins, so take such
  a text apart, and pass each part under its own kind.
- If a recorded identifier needs no encoding, its fresh one goes in as it is, even in a URL where it
  would need encoding.
- No other spelling is found, such as `a%2fb` or `a%252Fb` for `a/b`, or `a+b` for `a b`. Nor is an
  identifier after a double escape, as in `%252Fk-41`. Those go out as recorded.

## What's proved
These are proved of the calls that you make, from `Replay.new` through `answer` to `finish`.
- A request, recorded or new, is compared by just the key and the fields that your functions return
  for it. `id` keeps its text and its kind, unless the text is empty.
- No entry answers twice unless it's repeatable.
- An entry answers only after all the earlier ones of its conversation, and never after a later one.
- An entry only answers a request that has its fields and key, apart from fresh identifiers of the
  same kinds.
- If several entries could answer, an unused one goes before a repeat, and then the earliest.
- A recorded identifier is paired with one fresh one for the whole replay, and no two share one.
- An answer pairs no identifiers but those of its request, and those that were found in its recorded
  reply. A new one that only the reply holds is paired with itself.
- A request is refused only if no entry could answer it under those rules, or answering would send
  out a recorded identifier that's already another's fresh one. A refusal uses no entry, pairs no
  identifiers, and is added to the report.
- Each difference that a miss lists is real, and each field or key that differs is listed once.
  Where a request's identifiers contradict each other, some are paired and the rest are listed.
- No entry has fewer differences, counted that way, than the one that a miss calls closest. Ties go
  as NOTES.md says, and the entry's `standing` is true.
- The list of unused entries has each entry that never answered, once, and no others. `finish`
  succeeds just when there are none and no request was refused.

### Where the proofs stop
- They say which entry answers, and stop where its reply is fetched and handed to your `swap_ids`.
  It's proved that `fresh` returns the partner for its text and kind, and that a reply which is a
  single identifier is found to hold just that one, and comes out as its partner. It's also proved
  that a reply counts as holding just what each of its calls finds alone. The search inside a text,
  and putting the fresh identifiers in other replies, are only tested.
- `Replay` is generic, so its claims are proved for the types and functions of the demo and of
  test/large.stet, and for Int. The part that compares requests and chooses an entry never sees your
  types, and is proved for all requests.
- They're about calls that return, and don't rule out a panic.

## What's checked as it runs
- `Replay.new` calls `swap_ids` on each reply with no identifier changed, to learn which it holds.
  Each call that it makes in `answer` is compared with the one that it made then. `answer` panics at
  the first that differs, or if any is left out. Only the calls are compared, so two mistakes can
  hide each other, as when swapped texts are sorted back into the recorded order and passed again.

## What's only tested
- Fetching the chosen entry's reply, and putting the fresh identifiers in it. Whole replays, with
  two kinds of identifier, are compared with a slow model on generated recordings.
- What `fresh_within` finds and returns, for several kinds and for encoded identifiers. It's
  compared with slow readings of generated texts.
- That `answer` panics just when the calls differ, which is compared with a slow model on generated
  `swap_ids` functions, and what the panic shows.
- The order of a miss's differences and of the unused entries, and the wording of misses and
  reports.
- Saving as JSON, and tasks that share a replay.
