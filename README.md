# cassette

A Stet package for tests that talk to an outside service. Record the requests and replies once, and
on later runs answer from the recording. Identifiers that your code generates anew are carried into
the replies, and a request that wasn't recorded is told which entry is closest and how it differs.

Add it with `stet add PATH/TO/cassette local/cassette`.

```stet
import local/cassette { Field, IdSwap, Recording, Replay, Value, exact, field, id }
import json { Json }

data Request is Json { customer: Text, order: Text, item: Text }
data Reply is Json { order: Text, receipt: Text }

// What's compared. Leave out what changes and doesn't matter, such as a timestamp.
fn request_fields(request: Request) -> List<Field> {
  [field("item", exact(request.item)), field("order", id(request.order))]
}

// Requests with the same key have to arrive in their recorded order.
fn conversation(request: Request) -> Value { exact(request.customer) }

// Where a reply holds identifiers. Pass each through `ids` once.
fn swap_ids(edit reply: Reply, edit ids: IdSwap) {
  reply.order = ids.fresh(reply.order)
  reply.receipt = ids.fresh_within(reply.receipt)
}

fn main() {
  // Once, with the real service:
  var recording = Recording<Request, Reply>.new()
  recording.add(
    Request { customer: "ann", order: "k-41", item: "tea" },
    Reply { order: "k-41", receipt: "/receipts/k-41.pdf" },
  )

  saved = json.encode(recording)

  // On later runs:
  loaded = json.decode<Recording<Request, Reply>>(saved)
  var replay = Replay.new(loaded, request_fields, conversation, swap_ids)
  reply = replay.answer(Request { customer: "ann", order: "k-97", item: "tea" })
  Console.print(reply.receipt)  // /receipts/k-97.pdf
  replay.finish()  // This fails if an entry is unused or a request was refused.
}
```

If that request had asked for jam, `answer` would have failed with a `Miss`. Catch it, and
`Console.print("{miss}")` shows:

    no recorded reply for (conversation key: "ann", item: "jam", order: id "k-97")
      closest is entries[0] (conversation key: "ann", item: "tea", order: id "k-41")
      item: recorded "tea", got "jam"

A miss or a report shows each request's key and first ten fields, and counts the rest. It prints
every difference.

demo/main.stet puts a recorder and a replay behind a port, so that the code under test is the same
for both. To try it, run `stet build demo/main.stet -o tmp/demo && tmp/demo`.

## Calls
| Call | What it does |
|-|-|
| `recording.add(request, reply)` | Appends an entry. With `is_repeatable: true`, it keeps answering until its conversation moves on. |
| `field(name, value)` | Names a part of a request. A name may repeat, as for headers or a path's segments. |
| `exact(text)` | A value that has to be the same on every run. |
| `id(text)` | A value that may be new on each run. It can be a conversation key too, as a session's id is. |
| `url_fields(name, url)` | A field for each of a URL's segments and parameters. See below. |
| `json_fields(name, body)` | A field for each innermost value of a JSON body. See below. |
| `ids.fresh(text)` | What a recorded identifier is in this replay. |
| `ids.fresh_within(text)` | Swaps the identifiers inside a longer text, such as a URL or a body. It would also swap other text that looks like one, so use `fresh` for short ones such as "1". |
| `ids.fresh_json(body)` | Swaps the identifiers at the paths that you name in a JSON body. See below. |
| `replay.answer(request)` | Returns the reply, or fails with a `Miss`. Its `closest` has the `differences`, and the entry's `position` in `replay.recording.entries`. |
| `replay.pair(recorded, fresh)` | Says what a recorded identifier will be, before a request brings it. See below. |
| `replay.report()` | Lists the `unused` entries and the `misses` so far. |
| `replay.finish()` | Fails with that report, unless both lists are empty. |

If orders and users are numbered separately, give each a kind, as in `id(text, "order")`, and pass
the same kind to `fresh`, `fresh_within` and `pair`. If one text holds both, list all its kinds in
one call:

```stet
reply.url = ids.fresh_within(reply.url, "order", also: ["user"])
```

Each call stands alone: what it returns, and which identifiers its text holds, don't depend on other
calls. Where identifiers overlap in it, the leftmost wins, and then the longest.

`fresh_within` also finds an identifier that's percent-encoded, with every byte but ASCII letters,
digits and `-._~` written as `%XX` in capitals, and puts the fresh one in the same way. So
`?to=ann%2B41%40x.io` can become `?to=ann%2B97%40x.io`. Where the same stretch is one identifier as
it stands and another encoded, the one as it stands wins.

An identifier never starts or ends inside a *percent escape*, which is any `%` with two hex digits
after it, in either case. It may start right after one. So `size%2041` can hold `41`, but not `2041`.

`swap_ids` runs more than once for a reply, the first time with no identifier changed. It has to
make the same calls every time: the same texts and kinds, in the same order, with none added or left
out. So pass each recorded text once, and sort or join afterwards. Otherwise `answer` panics, and
shows the first call that differs. Stet prints a panic's values in a test or a `--dev` build, and
leaves them out of other builds. An `IdSwap` can't be copied, so pass it to a helper with `edit`.

Requests and replies can be of any type that owns its data, as long as replies can be copied. Only
saving a recording as JSON needs them to be `Json`. The package uses no ports, so you store the
recording yourself. It holds whatever you add, so take passwords and tokens out first. Tasks can
share a replay through a `shared type`, as in tests/tasks.tests.

Loading and replaying 100,000 small entries takes a second or two. A miss compares the request with
every entry, which at that size takes about 0.2 s, or 8 s if the request holds a megabyte. A
repeated poll takes no longer for having a large request after it.

A new conversation key is only compared with sessions that open with the same exact fields, earliest
first. Groups of sessions are as fast in any order, if those fields or one known identifier tell them
apart. It's slow if thousands of earlier sessions can't take the key for some other reason, as when
it takes both a tenant's identifier and a shop's to tell a group. A paired key needs no such search.

Searching 1,000 replies of 5 KB takes under a second, whatever the identifiers' lengths. From each
place where one could start, a search reads on for as long as the text agrees with one. So it's slow
if that goes on for hundreds of bytes almost everywhere, as when both are long runs of `-`.

## Saying what an identifier will be
A replay learns a fresh identifier when a request brings it. If your test knows it sooner, call
`pair` with the recorded identifier, the fresh one and any kind:

```stet
replay.pair("k1", "z9", "order")  // A listing recorded as /orders/k1 now says /orders/z9.
replay.pair("s1", "A")  // Session A gets the conversation of s1, whichever opens first.
```

From then on, replies carry the fresh identifier and requests have to use it, just as if a request
had brought it. Pass the texts as they are, with no percent-encoding or JSON escapes. You can call
it at any point, and repeat a pair. It uses no entry and adds nothing to the report.

It can fail with a `PairError`, and then changes nothing, so you can catch that and go on.

| Its `reason` | When |
|-|-|
| `:empty` | Either text is empty. |
| `:not_recorded` | No recorded request has that identifier under that kind, as its key or in a field. One that's only in a reply, or that you left out of the fields, doesn't count. |
| `:conflict(pair)` | Either identifier already has another partner, as `pair` shows. One that a reply has sent as recorded is its own partner. |

Printed, it reads:

    can't pair recorded order id "k2" with order id "z9": no recorded request has order id "k2"

## URLs and JSON bodies
```stet
import local/cassette { Field, IdSwap, exact, field, json_fields, url_fields }

data Request { method: Text, url: Text, body: Text }

fn request_fields(request: Request) -> List<Field> {
  url = url_fields(
    "url",
    request.url,
    routes: ["/users/me/orders", `/users/{user}/orders`],
    ids: [("after", "order")],
    leave_out: ["ts"],
  )

  body = json_fields("body", request.body, ids: [("/id", "order")], leave_out: ["/lines/*/at"])
  url + body + [field("method", exact(request.method))]
}

fn swap_ids(edit reply: Text, edit ids: IdSwap) {
  reply = ids.fresh_json(reply, ids: [("/id", "order")], search: [("/self", ["order", "user"])])
}
```

|  | Recorded | Replayed |
|-|-|-|
| URL | `/users/u1/orders?ts=5` | `/users/u2/orders` |
| Body | `{"id":1,"lines":[{"qty":1,"at":"09:00"}]}` | `{"lines":[{"qty":1}],"id":7}` |
| Reply | `{"id":1,"price":1.50,"self":"/users/u1/orders/1"}` | `{"id":7,"price":1.50,"self":"/users/u2/orders/7"}` |

With another quantity, the miss would say `body.lines[0].qty: recorded 1, got 2`. A URL's fields
have names such as `url/2` and `url?after`. Give each URL and body of a request its own name, or
their fields will be mixed.

A *path* is a JSON Pointer, in which `*` stands for any one member or item. If several fit a value,
the first listed wins. A malformed path or route panics, and says what's wrong.

**`url_fields`** takes `routes`, the parameters that hold `ids`, each with its kind, and those to
`leave_out`.
- In a route, braces hold a kind, and stand for one whole segment that's an identifier. `{}` is one
  with no kind. Write a route in backticks, so that Stet leaves its braces alone.
- The first route that fits everything before the query wins, so if your URLs have a scheme and a
  host, your routes need them too. Other segments are compared exactly, as all are if none fits.
- Leaving a parameter out wins. The order of parameters only matters among those with the same name.
- Segments are percent-decoded after splitting. The query is read as a web form is, so `+` is a
  space there.

**`json_fields`** takes the paths that hold `ids`, each with its kind, and those to `leave_out`.
- Spacing, string escapes and member order don't matter. Item order and types do. Numbers are
  compared as written, so `1` isn't `1.0`.
- A string or number at an identifier's path is the same identifier as that text anywhere else,
  though a number never matches a string. Anything else there is compared as usual.
- A left-out member is ignored with all it holds, identifiers included, whether or not it's there.
  An array's items are never left out.
- Besides `:exact` and `:id`, a field's `Value` can be a `:literal`, such as `1.50` or `[]`, or a
  `:number_id`.

**`ids.fresh_json`** takes the paths that hold `ids`, each with its kind, and those of strings to
`search` as `fresh_within` does, each with its kinds. An identifier's path wins over a search.
- Just those values are swapped, with strings decoded first and escaped afterwards. Every other byte
  stays as recorded, and so does a value that doesn't change.
- A number stays a number if its fresh identifier is a JSON number, and otherwise becomes a string.
- The reply holds just the identifiers found this way. As with the other calls, `swap_ids` has to
  pass the same bodies and paths every time.

Replaying 10,000 bodies of 50 values, or one of a megabyte, takes a second or two. A miss for a body
of that size takes 10 ms or more for each entry of the recording.

## Limits
- A URL that doesn't decode, because of an escape that's malformed or isn't UTF-8, is compared whole
  and exactly, as one field named like `url (whole)`.
- So is a body that isn't JSON, repeats a member's name or nests over 100 deep. In a reply,
  `fresh_json` leaves such a body as recorded, and finds no identifiers in it.
- A body that starts with a byte-order mark isn't JSON, so it's treated that way too.
- A path can't single out a member named `*`.
- An identifier that a reply sends first can't be fresh later. It goes out as recorded, so a request
  that then brings a new one in its place is refused, even in another conversation. To avoid that,
  [`pair`](#saying-what-an-identifier-will-be) it before that reply.
- Sessions that open alike have to open in their recorded order, since the first reply goes out
  before anything tells them apart. To avoid that, have them differ in a field of the first request,
  or [`pair`](#saying-what-an-identifier-will-be) their keys before they open.
- One text can't tell user 7 from order 7. The first kind listed that changes it wins, so take such
  a text apart, and pass each part under its own kind.
- If a recorded identifier needs no encoding, its fresh one goes in as it is, even in a URL where it
  would need encoding.
- No other spelling is found, such as `a%2fb` or `a%252Fb` for `a/b`, or `a+b` for `a b`. Nor is an
  identifier after a double escape, as in `%252Fk-41`. Those go out as recorded.
- A search takes whatever looks like a percent escape for one, so `ab12` isn't found in `%ab12%`.
- A backslash escape can be split: `n1` is found in `\n1`. So JSON is better swapped by its paths,
  with `fresh_json`.

## What's proved
These are proved of the calls that you make, from `Replay.new` through `pair` and `answer` to `finish`.
- A request, recorded or new, is compared by just the key and the fields that your functions return
  for it. `id` keeps its text and its kind, unless the text is empty.
- No entry answers twice unless it's repeatable.
- An entry answers only after all the earlier ones of its conversation, and never after a later one.
- An entry only answers a request that has its fields and key, apart from fresh identifiers of the
  same kinds. An identifier that's a JSON number only matches another number.
- If several entries could answer, an unused one goes before a repeat, and then the earliest.
- A recorded identifier is paired with one fresh one for the whole replay, and no two share one.
  Each of the two is the other's *partner*.
- An answer pairs no identifiers but those of its request, and those that were found in its recorded
  reply. A new one that only the reply holds is paired with itself.
- `pair` succeeds just when neither text is empty, a recorded request has that identifier under that
  kind, and neither identifier has another partner. It then pairs those two and no others, uses no
  entry and adds nothing to the report. If it fails, it changes nothing, and its `reason` is true.
- A request is refused only if no entry could answer it under those rules, or answering would send
  out a recorded identifier that's already another's fresh one, which is a *clash*. A refusal uses
  no entry, pairs no identifiers, and is added to the report.
- Each difference that a miss lists is real, and each field or key that differs is listed once.
  If a request contradicts itself, as with two fresh identifiers for one recorded one, then one is
  taken as right and the other is listed.
- No entry has fewer differences, counted that way, than the one that a miss calls closest. A clash
  in an entry's reply doesn't count, and ties go as NOTES.md says. The entry's `standing` says truly
  whether it's next, repeatable, waiting for an earlier entry or used.
- If a refused request matches its conversation's next entry, the miss names an entry that's next,
  and its one difference is a clash.
- The list of unused entries has each entry that never answered, once, and no others. `finish`
  succeeds just when there are none and no request was refused.

### Where the proofs stop
- They say which entry answers and which identifiers are paired, but not what the reply says. That
  you get that entry's reply, with the fresh identifiers in it, is only tested. `fresh` is proved to
  look up the right partner, but not that `answer` gives it this replay's pairs to look in.
- Which identifiers `fresh_within` and `fresh_json` find in a reply is only tested. It's proved that
  a reply counts as holding just those and the ones passed to `fresh`, and that no call affects what
  another finds. It's also proved that nothing a search finds starts or ends inside a percent escape.
  That just those stretches are replaced is only tested.
- They start from a request's fields, so taking a URL or a body apart is only tested. Two small
  parts are proved: reading JSON always ends, and looking a value up among your paths gives the
  first that fits.
- The part that compares requests and chooses an entry never sees your types, and is proved for all
  requests. `Replay`, which wraps it, is generic, so it's proved only for the types that this project
  uses: Int, and those of the demo and the programs in test/.
- They're about calls that return, and don't rule out a panic.

## What's checked as it runs
- `Replay.new` calls `swap_ids` on each reply with no identifier changed, to learn which it holds.
  Each call that it makes in `answer` is compared with the one that it made then. `answer` panics at
  the first that differs, or if any is left out. Only the calls are compared, so two mistakes can
  hide each other, as when swapped texts are sorted back into the recorded order and passed again.

## What's only tested
- Fetching the chosen entry's reply, and putting the fresh identifiers in it. Whole replays, with
  two kinds of identifier and calls of `pair`, are compared with a slow model on generated
  recordings.
- What `fresh_within` finds and returns, for several kinds and for encoded identifiers. It's
  compared with slow readings of generated texts.
- When two URLs or two JSON bodies match, which is compared with slow models on generated ones.
- That `fresh_json` returns JSON, changes it only at your paths, and finds just the identifiers
  there. It's compared byte for byte with a slow model on generated bodies. What counts as JSON is
  compared with Stet's `json` module.
- That `answer` panics just when the calls differ, which is compared with a slow model on generated
  `swap_ids` functions, and what the panic shows.
- The order of a miss's differences and of the unused entries, and the wording of misses, reports
  and a `PairError`.
- Saving as JSON, and tasks that share a replay.
