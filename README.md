# cassette

Tests that talk to an outside service are slow and unreliable. With this Stet package, you record
the requests and replies once, and later runs are answered from that recording. If your code
generates new identifiers on each run, the replies carry the new ones. A request that wasn't
recorded is refused, and you're told which recorded one is closest and how it differs.

## Recording and replaying
Add the package to your project with `stet add PATH/TO/cassette local/cassette`. Then write three
functions, which say what to compare in a request, which conversation it belongs to, and where a
reply holds identifiers. This program records one purchase, and replays it with another order id.

```stet
import local/cassette { Field, IdSwap, Recording, Replay, Value, exact, field, id }
import json { Json }

data Request is Json { customer: Text, order: Text, item: Text }
data Reply is Json { order: Text, receipt: Text }

// What's compared. Leave out what changes and doesn't matter, such as a timestamp.
fn request_fields(request: Request) -> List<Field> {
  [field("item", exact(request.item)), field("order", id(request.order))]
}

// Requests with the same key have to arrive in their recorded order.
fn conversation(request: Request) -> Value { exact(request.customer) }

// Where a reply holds identifiers. Pass each through `ids` once.
fn swap_ids(edit reply: Reply, edit ids: IdSwap) {
  reply.order = ids.fresh(reply.order)
  reply.receipt = ids.fresh_within(reply.receipt)
}

fn main() {
  // Once, with the real service:
  var recording = Recording<Request, Reply>.new()
  recording.add(
    Request { customer: "ann", order: "k-41", item: "tea" },
    Reply { order: "k-41", receipt: "/receipts/k-41.pdf" },
  )

  saved = json.encode(recording)

  // On later runs:
  loaded = json.decode<Recording<Request, Reply>>(saved)
  var replay = Replay.new(loaded, request_fields, conversation, swap_ids)
  reply = replay.answer(Request { customer: "ann", order: "k-97", item: "tea" })
  Console.print(reply.receipt)
  replay.finish()  // This fails if an entry is unused or a request was refused.
}
```

It prints:

    /receipts/k-97.pdf

If that request had asked for jam, `answer` would have failed with a `Miss`. Catch it, and
`Console.print("{miss}")` shows:

    no recorded reply for (conversation key: "ann", item: "jam", order: id "k-97")
      closest is entries[0] (conversation key: "ann", item: "tea", order: id "k-41")
      item: recorded "tea", got "jam"

A miss or a report shows each request's key and first ten fields, and counts the rest. It prints
every difference.

Requests and replies can be of any type that owns its data, as long as replies can be copied. Only
saving a recording as JSON needs them to be `Json`. The package uses no ports, so you store the
recording yourself. It holds whatever you add, so take passwords and tokens out first. Tasks can
share a replay through a `shared type`, as in tests/tasks.tests.

demo/main.stet puts a recorder and a replay behind a port, so that the code under test is the same
for both. To try it, run `stet build demo/main.stet -o tmp/demo && tmp/demo`.

## How a replay works
A recording is a list of *entries*, each of which is a request and its reply. An entry answers once,
unless you mark it as repeatable. Then it keeps answering until its conversation moves on.

Requests that have the same key form a *conversation*, and have to arrive in their recorded order.
Separate conversations may interleave. If the key is an identifier, as a session's is, a new one
gets the earliest conversation that it matches and that no other key has claimed.

An *identifier* is a value that may be different on each run. When a request brings a *fresh* one in
the place of a recorded one, the two become *partners* for the rest of the replay. Replies then
carry the fresh one, and requests have to use it. No identifier has two partners. If orders and
users are numbered separately, give each a *kind*, as in `id(text, "order")`, and pass the same kind
to `fresh`, `fresh_within` and `pair`.

If a reply holds an identifier that has no partner yet, it goes out as recorded and becomes its own
partner. That can't be done if it's already the fresh one of another, since the two would look
alike. This is called a *clash*, and the request is refused.

## Calls
| Call | What it does |
|-|-|
| `recording.add(request, reply)` | Appends an entry. Pass `is_repeatable: true` to let it answer again. |
| `field(name, value)` | Names a part of a request. A name may repeat, as for headers or a path's segments. |
| `exact(text)` | Makes a value that has to be the same on every run. |
| `id(text)` | Makes an identifier, for a field or a conversation key. |
| `url_fields(name, url)` | Makes a field for each of a URL's segments and parameters. |
| `json_fields(name, body)` | Makes a field for each innermost value of a JSON body. |
| `Replay.new(recording, fields_of, conversation_of, swap_ids)` | Starts a replay with your three functions. |
| `ids.fresh(text)` | Returns what a recorded identifier is in this replay. |
| `ids.fresh_within(text)` | Swaps the identifiers inside a longer text, such as a URL or a body. |
| `ids.fresh_json(body)` | Swaps the identifiers at the paths that you name in a JSON body. |
| `replay.answer(request)` | Returns the reply, or fails with a `Miss`. Its `closest` has the `differences`, and the entry's `position` in `replay.recording.entries`. |
| `replay.pair(recorded, fresh)` | Says what a recorded identifier will be, before a request brings it. |
| `replay.report()` | Lists the `unused` entries and the `misses` so far. |
| `replay.finish()` | Fails with that report, unless both lists are empty. |

## Putting fresh identifiers in a reply
Your `swap_ids` runs more than once for a reply, the first time with no identifier changed. It has
to make the same calls every time: the same texts and kinds, in the same order, with none added or
left out. So pass each recorded text once, and sort or join afterwards. Otherwise `answer` panics,
and shows the first call that differs. Stet prints a panic's values in a test or a `--dev` build,
and leaves them out of other builds. An `IdSwap` can't be copied, so pass it to a helper with `edit`.

Each call stands alone: what it returns, and which identifiers its text holds, don't depend on other
calls.

### Searching a text
`fresh_within` searches a text for the identifiers that the recorded requests have. It would also
swap other text that looks like one, so use `fresh` for short ones such as "1". If a text holds
several kinds, list them all in one call, as in `ids.fresh_within(url, "order", also: ["user"])`.

- Where identifiers overlap, the leftmost wins, and then the longest.
- It also finds an identifier that's percent-encoded, with every byte but ASCII letters, digits and
  `-._~` written as `%XX` in capitals, and puts the fresh one in the same way. So
  `?to=ann%2B41%40x.io` can become `?to=ann%2B97%40x.io`. Where the same stretch is one identifier
  as it stands and another encoded, the one as it stands wins.
- An identifier never starts or ends inside a *percent escape*, which is any `%` with two hex digits
  after it, in either case. It may start right after one. So `size%2041` can hold `41`, but not
  `2041`. NOTES.md says what else may come beside one.

## Saying what an identifier will be
A replay learns a fresh identifier when a request brings it. If your test knows it sooner, call
`pair` with the recorded identifier, the fresh one and any kind:

```stet
replay.pair("k1", "z9", "order")  // A listing recorded as /orders/k1 now says /orders/z9.
replay.pair("s1", "A")  // Session A gets the conversation of s1, whichever opens first.
```

From then on, replies carry the fresh identifier and requests have to use it, just as if a request
had brought it. Pass the texts as they are, with no percent-encoding or JSON escapes. You can call
it at any point, and repeat a pair. It uses no entry and adds nothing to the report.

It can fail with a `PairError`, and then changes nothing, so you can catch that and go on.

| Its `reason` | When |
|-|-|
| `:empty` | Either text is empty. |
| `:not_recorded` | No recorded request has that identifier under that kind, as its key or in a field. One that's only in a reply, or that you left out of the fields, doesn't count. |
| `:conflict(pair)` | Either identifier already has another partner, as `pair` shows. One that a reply has sent as recorded is its own partner. |

Printed, a `PairError` reads:

    can't pair recorded order id "k2" with order id "z9": no recorded request has order id "k2"

## URLs and JSON bodies
If your requests are HTTP, the package can take their URLs and bodies apart for you, and swap the
identifiers in a JSON reply. In this program, user `u1` has become `u2` and order `1` has become `7`.
The times are left out, and the body's members come in another order.

```stet
import local/cassette {
  Field, IdSwap, Recording, Replay, Value, exact, field, json_fields, url_fields,
}

data Request { method: Text, url: Text, body: Text }

fn request_fields(request: Request) -> List<Field> {
  url = url_fields(
    "url",
    request.url,
    routes: ["/users/me/orders", `/users/{user}/orders`],
    ids: [("after", "order")],
    leave_out: ["ts"],
  )

  body = json_fields("body", request.body, ids: [("/id", "order")], leave_out: ["/lines/*/at"])
  url + body + [field("method", exact(request.method))]
}

// One key for every request makes them all one conversation.
fn conversation(_request: Request) -> Value { exact("all") }

fn swap_ids(edit reply: Text, edit ids: IdSwap) {
  reply = ids.fresh_json(reply, ids: [("/id", "order")], search: [("/self", ["order", "user"])])
}

fn post(url: Str, body: Str) -> Request { Request { method: "POST", url, body } }

fn main() {
  var recording = Recording<Request, Text>.new()
  recording.add(
    post("/users/u1/orders?ts=5", `{"id":1,"lines":[{"qty":1,"at":"09:00"}]}`),
    `{"id":1,"price":1.50,"self":"/users/u1/orders/1"}`,
  )

  var replay = Replay.new(recording, request_fields, conversation, swap_ids)
  Console.print(replay.answer(post("/users/u2/orders", `{"lines":[{"qty":1}],"id":7}`)))
  replay.finish()
}
```

It prints:

    {"id":7,"price":1.50,"self":"/users/u2/orders/7"}

With another quantity, the miss would say `body.lines[0].qty: recorded 1, got 2`. A URL's fields
have names such as `url/2` and `url?after`. Give each URL and body of a request its own name, or
their fields will be mixed.

A *path* is a JSON Pointer, in which `*` stands for any one member or item. If several fit a value,
the first listed wins. A malformed path or route panics, and says what's wrong.

**`url_fields`** takes `routes`, the parameters that hold `ids`, each with its kind, and those to
`leave_out`.
- In a route, braces hold a kind, and stand for one whole segment that's an identifier. `{}` is one
  with no kind. Write a route in backticks, so that Stet leaves its braces alone.
- The first route that fits everything before the query wins, so if your URLs have a scheme and a
  host, your routes need them too. Other segments are compared exactly, as all are if none fits.
- Leaving a parameter out wins. The order of parameters only matters among those with the same name.
- Segments are percent-decoded after splitting. The query is read as a web form is, so `+` is a
  space there.

**`json_fields`** takes the paths that hold `ids`, each with its kind, and those to `leave_out`.
- Spacing, string escapes and member order don't matter. Item order and types do. Numbers are
  compared as written, so `1` isn't `1.0`.
- A string or number at an identifier's path is the same identifier as that text anywhere else,
  though a number never matches a string. Anything else there is compared as usual.
- A left-out member is ignored with all it holds, identifiers included, whether or not it's there.
  An array's items are never left out.
- Besides `:exact` and `:id`, a field's `Value` can be a `:literal`, such as `1.50` or `[]`, or a
  `:number_id`.

**`ids.fresh_json`** takes the paths that hold `ids`, each with its kind, and those of strings to
`search` as `fresh_within` does, each with its kinds. An identifier's path wins over a search.
- Just those values are swapped, with strings decoded first and escaped afterwards. Every other byte
  stays as recorded, and so does a value that doesn't change.
- A number stays a number if its fresh identifier is a JSON number, and otherwise becomes a string.
- The reply holds just the identifiers found this way. As with the other calls, `swap_ids` has to
  pass the same bodies and paths every time.

## Speed
Loading and replaying 100,000 small entries takes a second or two, and so do 10,000 JSON bodies of
50 values, or one of a megabyte. A repeated poll takes no longer for having a large request after it.
Searching 1,000 replies of 5 KB takes under a second, whatever the identifiers' lengths.

A new conversation key is only compared with sessions that open with the same exact fields, earliest
first. Groups of sessions are as fast in any order, if those fields or one known identifier tell them
apart. The slow cases are among the [limits](#time-and-memory).

## Limits
### Requests and sessions
- A URL that doesn't decode, because of an escape that's malformed or isn't UTF-8, is compared whole
  and exactly, as one field named like `url (whole)`.
- So is a body that isn't JSON, starts with a byte-order mark, repeats a member's name or nests over
  100 deep. Strip a byte-order mark before you pass the body in.
- An identifier that a reply sends first can't be fresh later. It goes out as recorded, so a request
  that then brings a new one in its place is refused, even in another conversation. To avoid that,
  [`pair`](#saying-what-an-identifier-will-be) it before that reply.
- Sessions that open alike have to open in their recorded order, since the first reply goes out
  before anything tells them apart. Even then, a session whose reply would clash silently gets the
  next one's conversation, and only a later session is refused. To avoid both, have them differ in a
  field of the first request, or `pair` their keys before they open.
- A client can make up an identifier that the service should have given it. If a purchase comes
  before its login with a session of its own, it's answered, the login returns that session, and
  `finish` succeeds. To refuse it, pair the recorded session with itself at the start.
- If a JSON number's fresh identifier isn't a number, a reply sends it as a string, and a request
  that was recorded with the number then refuses that string. So pair a number with a number.

### Swapping identifiers
These give you a wrong reply with no failure, or get a later request refused.
- `fresh` leaves a text as it is if you give it a kind that no request has, so a misspelled or
  forgotten kind goes unnoticed. Keep each kind in a constant.
- An identifier that's only in replies can go out two ways, if it has another inside it. When `k1` is
  `z9`, `fresh` leaves `k1-a` alone, but a search makes it `z9-a`. Pass it to the same call
  everywhere.
- One text can't tell user 7 from order 7. The first kind listed that changes it wins. The text also
  counts as holding both, so one that has no partner yet can't be fresh later. Take such a text
  apart, and pass each part under its own kind.
- If a recorded identifier needs no encoding, its fresh one goes in as it is, even in a URL where it
  would need encoding.
- No other spelling is found, such as `a%2fb` or `a%252Fb` for `a/b`, or `a+b` for `a b`. Nor is an
  identifier after a double escape, as in `%252Fk-41`. Those go out as recorded.
- A search takes whatever looks like a percent escape for one, so `ab12` isn't found in `%ab12%`.
- A search doesn't read or write JSON's escapes. It finds `n1` in `\n1`, misses `José` in
  `Jos\u00e9`, and puts `dom\user` in unescaped. So swap JSON by its paths, with `fresh_json`. If
  there's more JSON inside a string, decode that string and pass it to `fresh_json` by itself.
- `fresh_json` doesn't swap a member's name, as in `{"orders":{"k1":{}}}`. Search such a body with
  `fresh_within` instead.
- `fresh_json` finds nothing in a body that would be compared whole, as one with a byte-order mark or
  a repeated name is, so it goes out as recorded. `fresh_within` can still search it.
- A path that ends at an array swaps nothing, so write `/ids/*` and not `/ids`. A path can't single
  out a member named `*`.
- A `search` path with an empty list of kinds swaps nothing. For identifiers that have no kind, write
  `search: [("/self", [""])]`.

### When a test fails
- A test that fails at `finish` prints the raw report, unused entries first, and may cut it off
  before the miss that explains them. To see the miss, put `expect replay.report().misses == []`
  before `finish`.
- If tasks share a replay through a `shared type`, the panic for a faulty `swap_ids` ends the whole
  program, even inside `tasks.isolated`. So try a new `swap_ids` in a test without tasks first.

### Time and memory
- A miss compares the request with every entry. With 100,000 small ones, that takes about 0.2 s, or
  8 s if the request holds a megabyte. A JSON body of that size takes 10 ms or more for each entry,
  and took 17 s against 1,000. Keep recordings short, or leave the bulk of such a body out.
- One skipped request makes the rest of its conversation miss, so the time grows with the square if
  the test carries on. With bodies of 50 values, 1,000 entries took 12 s. Stop at the first miss.
- The report keeps each miss with its closest entry's fields, so a client that retries can fill the
  memory. 100 misses of a recorded body of a megabyte used 4 GB. Don't retry after a `Miss`.
- Every route and path slows each request, even if the first one fits. 100,000 small entries took
  33 s with 500 routes, and 20 s with 100 paths. Pass just those that could apply to the request.
- Opening a session is slow if thousands of earlier ones have the same exact fields but can't take
  its key, as when it takes both a tenant's identifier and a shop's to tell a group. A paired key
  needs no such search.
- From each place where an identifier could start, a search reads on for as long as the text agrees
  with one. So it's slow if that goes on for hundreds of bytes almost everywhere, as when both are
  long runs of `-`.

## What's proved
These rules are proved of the calls that you make, from `Replay.new` through `pair` and `answer` to
`finish`. So they hold for requests that no test has tried, as far as the next section says.
- A request, recorded or new, is compared by just the key and the fields that your functions return
  for it. `id` keeps its text and its kind, unless the text is empty.
- No entry answers twice unless it's repeatable.
- An entry answers only after all the earlier ones of its conversation, and never after a later one.
- An entry only answers a request that has its fields and key, apart from fresh identifiers of the
  same kinds. An identifier that's a JSON number only matches another number.
- If several entries could answer, an unused one goes before a repeat, and then the earliest.
- A recorded identifier is paired with one fresh one for the whole replay, and no two share one.
- An answer pairs no identifiers but those of its request, and those that were found in its recorded
  reply. A new one that only the reply holds is paired with itself.
- `pair` succeeds just when neither text is empty, a recorded request has that identifier under that
  kind, and neither identifier has another partner. It then pairs those two and no others, uses no
  entry and adds nothing to the report. If it fails, it changes nothing, and its `reason` is true.
- A request is refused only if no entry could answer it under those rules, or its reply would clash.
  A refusal uses no entry, pairs no identifiers, and is added to the report.
- Each difference that a miss lists is real, and each field or key that differs is listed once.
  If a request contradicts itself, as with two fresh identifiers for one recorded one, then one is
  taken as right and the other is listed.
- No entry has fewer differences, counted that way, than the one that a miss calls closest. A clash
  in an entry's reply doesn't count, and ties go as NOTES.md says. The entry's `standing` says truly
  whether it's next, repeatable, waiting for an earlier entry or used.
- If a refused request matches its conversation's next entry, the miss names an entry that's next,
  and its one difference is a clash.
- The list of unused entries has each entry that never answered, once, and no others. `finish`
  succeeds just when there are none and no request was refused.

### Where the proofs stop
- They say which entry answers and which identifiers are paired, but not what the reply says. That
  you get that entry's reply, with the fresh identifiers in it, is only tested. `fresh` is proved to
  look up the right partner, but not that `answer` gives it this replay's pairs to look in.
- Which identifiers `fresh_within` and `fresh_json` find in a reply is only tested. It's proved that
  a reply counts as holding just those and the ones passed to `fresh`, and that no call affects what
  another finds. It's also proved that nothing a search finds starts or ends inside a percent escape.
  That just those stretches are replaced is only tested.
- They start from a request's fields, so taking a URL or a body apart is only tested. Two small
  parts are proved: reading JSON always ends, and looking a value up among your paths gives the
  first that fits.
- The part that compares requests and chooses an entry never sees your types, and is proved for all
  requests. `Replay`, which wraps it, is generic, so it's proved only for the types that this project
  uses: Int, and those of the demo and the programs in test/.
- They're about calls that return, and don't rule out a panic.

## What's checked as it runs
- `Replay.new` calls `swap_ids` on each reply with no identifier changed, to learn which it holds.
  Each call that it makes in `answer` is compared with the one that it made then. `answer` panics at
  the first that differs, or if any is left out. Only the calls are compared, so two mistakes can
  hide each other, as when swapped texts are sorted back into the recorded order and passed again.

## What's only tested
- Fetching the chosen entry's reply and putting the fresh identifiers in it are tested on generated
  recordings. Whole replays, with two kinds of identifier and calls of `pair`, are compared with a
  slow model.
- What `fresh_within` finds and returns is compared with slow readings of generated texts, for
  several kinds and for encoded identifiers.
- Whether two URLs or two JSON bodies match is compared with slow models on generated ones.
- `fresh_json` is compared byte for byte with a slow model on generated bodies, to check that it
  returns JSON, changes it only at your paths, and finds just the identifiers there. What counts as
  JSON is compared with Stet's `json` module.
- A slow model of generated `swap_ids` functions checks that `answer` panics just when the calls
  differ, and a script checks what the panic shows.
- Plain tests check the order of a miss's differences and of the unused entries, and the wording of
  misses, reports and a `PairError`. They also cover saving as JSON, and tasks that share a replay.
- Speed is checked by timing large replays against generous limits.

## Working on the package
| Where | What's there |
|-|-|
| cassette.stet | Everything that a user can import. |
| core/ | The private modules. Each one's own tests are beside it. |
| proved.stet | The claims about a whole replay. Other claims are on their functions and types. |
| cassette.tests, tests/ | Tests that use the package as a user does, which `stet test` runs in a sandbox with a simulated clock. The slow models are here, and tests/helpers.tests has what they share. |
| test/ | Scripts for what only a built program shows, such as how long it takes and what it prints. They only run with `stet test --scripts`. The timed ones share test/timing.stet. |
| NOTES.md | The rules that always have to hold, and the small ones that this page leaves out. |

A change has to pass `stet prove --thorough`, and then `stet test --thorough --scripts`.
