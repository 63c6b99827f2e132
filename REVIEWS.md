# Reviews

## 2027-01-06, at d4f29fd
One bug, which is about speed. I saw no answer that SPEC.md, README.md or NOTES.md rules out.

### What I tried
All of it ran in built programs that import the package, and aren't committed.
- 60,000 pairs of JSON bodies and 60,000 of URLs, many of them damaged, against models in Python.
  They agreed on every match and miss.
- 10,000 replays built from a known answer, each saved as JSON and loaded first. They had
  interleaved sessions, calls of `pair`, identifiers that trade places or need escaping, and all
  three ways of swapping them. Every reply was right.
- By hand: an empty recording, repeats, ties between sessions, pairs that conflict, nesting of 100
  and 101, odd numbers as fresh identifiers, text that resembles an identifier, and the limits below.
- Six shapes of body of about a megabyte, which took 3 s at most, and the timings below.

I didn't try tasks that share a replay.

### Bug: `fresh_within` takes minutes when long identifiers differ in length
**Input.** One conversation has 1,000 entries. Each request has one identifier of 800 to 999 bytes,
as signed tokens or page cursors might. Each reply is 5 KB of JSON that holds none of them.

```stet
import local/cassette { Field, IdSwap, Recording, Replay, Value, exact, field, id }

fn fields_of(token: Text) -> List<Field> { [field("token", id(token))] }
fn key(_token: Text) -> Value { exact("all") }
fn swap_ids(edit reply: Text, edit ids: IdSwap) { reply = ids.fresh_within(reply) }

fn token(run: Str, i: Int, sizes: Int) -> Text { "{run}{i}".pad_end(800 + i % sizes, 'x') }

fn main() {
  reply = `{"id":12345,"name":"green tea","qty":2},`.repeat(125)
  for sizes in [1, 20, 200] {
    var recording = Recording<Text, Text>.new()
    for i in 0..1000 { recording.add(token("old", i, sizes), reply) }
    started = Clock.monotonic()
    var replay = Replay.new(recording, fields_of, key, swap_ids)
    loaded = Clock.monotonic()
    for i in 0..1000 { if replay.answer(token("new", i, sizes)) != reply { panic("wrong") } }
    replay.finish()
    Console.print("{reply.size} {sizes}: {loaded - started} {Clock.monotonic() - loaded}")
  }
}
```

**Right answer.** Each of the three replays takes seconds. They're all about 6 MB, and search the
same text for as many identifiers. README.md lists what's slow, and doesn't list this.

**What it did.** The replies were right, but the last replay took over 100 times as long as the first.

| Different lengths | `Replay.new` | The answers | In all |
|-|-|-|-|
| 1 | 0.8 s | 0.4 s | 1.3 s |
| 20 | 8.9 s | 4.5 s | 13 s |
| 200 | 91 s | 44 s | 135 s |

### For the owner to decide
These follow the written rules, so I don't count them as bugs, but each could hurt a user.

**A wrong reply, and `finish` still succeeds:**
1. `fresh_within` takes the inside of an escape for the start of an identifier. If order `2041` is
   now `9755`, then `/orders/2041?q=size%2041` ("size 41") becomes `/orders/9755?q=size%9755`, which
   no longer decodes. If order `41` is now `77` too, `order%2041` becomes `order%9755`, and not
   `order%2077`. If `n1` is now `z9`, the JSON `"steps:\n1. pay"` becomes `"steps:\z9. pay"`. The
   rule is that edges go by the text as it's written. Should an identifier ever start in an escape?
2. `fresh_json` can't swap a member's name, and README.md's limits don't say so. With the path
   `/orders/*/id`, `{"orders":{"k1":{"id":"k1"}}}` becomes `{"orders":{"k1":{"id":"z9"}}}`.
3. A path that ends at an array swaps nothing. With `/ids` in place of `/ids/*`, `{"ids":["k1"]}`
   goes out as recorded. So does a body with a byte-order mark or a repeated name.
4. An identifier that's only in replies can go out two ways. If `k1` is now `z9`, then
   `fresh("k1-a")` gives `k1-a`, while `fresh_within("/x/k1-a")` in that reply gives `/x/z9-a`.
5. If user `1` is now `5` and order `1` is now `9`, then `/users/1/orders/1`, searched for orders and
   users, becomes `/users/9/orders/9`.
6. If `k1` is now `a+b&c`, then `?o=k1` becomes `?o=a+b&c`. And `a/b c` stays as recorded where it's
   spelled `a%2fb%20c`, `a%2Fb+c`, `a/b%20c` or `a\/b c`.
7. Unpaired sessions that open alike get each other's replies if they open in the other order, even
   when their keys are the very ones that were recorded.

**A sound request is refused:**

8. A search for two kinds fixes both identifiers. Pair order `7` with `9`, and fetch `/orders/7`,
   searched for orders and users. It goes out as `/orders/9`, but user `7` now stands for itself,
   though no `7` was sent. A request with user `8` is then refused, and so is pairing it.
9. A client can't send back what it was given, if a number's fresh identifier isn't a number. Pair
   `7` with `z9`, and the reply `{"id":7}` becomes `{"id":"z9"}`. A request recorded as `{"id":7}`
   then refuses `{"id":"z9"}`.
10. Sessions that open alike can be crossed even in their recorded order. Say that the replies of
    `s1` and `s2` hold the new identifiers `2` and `3`, and recorded `1` is already `2`. The first
    session to open gets the reply of `s2`. Only the second is refused, and told of the clash.

**Misses are slow:**

11. If a test carries on after a miss, one skipped request makes the rest of its conversation miss,
    and the time grows with the square. With bodies of 50 values, 500 entries took 3 s and 1,000 took
    12 s, against 0.1 s with none skipped. At that rate README.md's 10,000 would take 20 minutes.
12. One miss for a JSON body of a megabyte took 17 s, against 1,000 small entries.

### What's called proved
I read each rule in README.md against its claims, and one passage said too much: that a reply which
is a single identifier is proved to come out as its partner. That's proved of a helper, given the
right pairs, and not of `answer`. In a scratch copy where `answer` made its replies with no pairs at
all, its claims were still proved. README.md now says that this is only tested, for every reply.

## 2027-01-06, at 9149f99
Two more bugs, both about speed. I saw no answer that SPEC.md, README.md or NOTES.md rules out. The
code hasn't changed since the review above, so its bug is still open.

### What I tried
I looked where that review didn't, with programs and tests that aren't committed.
- Tasks that share a replay: eight in simulated orders, with repeats and identifiers that trade
  places, four under a deadline, and 10,000 at once. No request went astray.
- 30,000 small replays against a model in Python, with many ties. Their 85,000 replies, 99,000
  misses and every report agreed word for word.
- Saving optionals, bytes, floats, variants, 100 MB of text, and a recording inside a recording. All
  came back the same. A file that was empty, cut short or doubled was refused.
- README.md's two programs, the demo, and a release of a program that adds the package.
- By hand: JSON inside JSON, a URL inside a URL, wrong kinds, and what a failed test prints.
- Times, changing one thing at once: the order of sessions, repeats, and the number of routes.

### Bug 1: sessions take minutes if two groups of them run in the other order
**Input.** Each session is one request, whose key is an identifier. It has an exact action, and the
identifier of one of three shops. The buyers were recorded before the browsers. The replay runs the
browsers first, and keeps the recorded order within each group.

```stet
import local/cassette { Field, IdSwap, Recording, Replay, Value, exact, field, id }

data Call { session: Text, action: Text, shop: Text }

fn fields_of(call: Call) -> List<Field> {
  [field("action", exact(call.action)), field("shop", id(call.shop))]
}

fn key(call: Call) -> Value { id(call.session) }
fn swap_ids(edit _reply: Int, edit _ids: IdSwap) {}

fn call_for(run: Str, action: Str, i: Int) -> Call {
  Call { session: "{run}-{action}-{i}", action, shop: "{run}-shop-{i % 3}" }
}

fn time_replay(count: Int, actions: [Text]) {
  var recording = Recording<Call, Int>.new()
  for action in ["buy", "browse"] {
    for i in 0..count { recording.add(call_for("old", action, i), i) }
  }

  started = Clock.monotonic()
  var replay = Replay.new(recording, fields_of, key, swap_ids)
  for action in actions {
    for i in 0..count { if replay.answer(call_for("new", action, i)) != i { panic("wrong") } }
  }

  replay.finish()
  Console.print("{2 * count} {actions}: {Clock.monotonic() - started}")
}

fn main() {
  for count in [5_000, 10_000, 25_000] {
    time_replay(count, ["buy", "browse"])
    time_replay(count, ["browse", "buy"])
  }
}
```

**Right answer.** About a second in either order. Conversations may interleave, and README.md says
that a new key is compared with the sessions that open with the same exact fields, earliest first.
Here the earliest of those that isn't open yet always matches, so the slow case that it warns of
doesn't apply.

**What it did.** The replies were right, but the time grew with the square. With one shop in place
of three, 50,000 sessions took 0.4 s with the browsers first.

| Sessions | Buyers first | Browsers first |
|-|-|-|
| 10,000 | 0.1 s | 9 s |
| 20,000 | 0.2 s | 57 s |
| 50,000 | 0.5 s | 434 s |

### Bug 2: a repeatable entry takes minutes if a large request comes after it
**Input.** One conversation has a small status poll, and then an upload of a megabyte of JSON. The
test polls 10,000 times, as it would once a second for three simulated hours, and then uploads.

```stet
import local/cassette { Field, IdSwap, Recording, Replay, Value, exact, json_fields }

fn fields_of(body: Text) -> List<Field> { json_fields("body", body) }
fn key(_body: Text) -> Value { exact("all") }
fn swap_ids(edit _reply: Text, edit _ids: IdSwap) {}

fn main() {
  poll = `{"op":"status"}`
  upload = "[{List.filled(25_000, `{"id":12345,"name":"green tea","qty":2}`).join(",")}]"
  for (copies, is_repeatable) in [(10_000, false), (1, true)] {
    var recording = Recording<Text, Text>.new()
    for _ in 0..copies { recording.add(poll, "busy", is_repeatable) }
    recording.add(upload, "stored")
    started = Clock.monotonic()
    var replay = Replay.new(recording, fields_of, key, swap_ids)
    for _ in 0..10_000 { if replay.answer(poll) != "busy" { panic("wrong") } }
    if replay.answer(upload) != "stored" { panic("wrong") }
    replay.finish()
    Console.print("{is_repeatable}: {Clock.monotonic() - started}")
  }
}
```

**Right answer.** Both replays take a second or two, which is README.md's time for a body of a
megabyte. It only warns that a miss is slow, and no request misses here.

**What it did.** The replies were right. With the poll recorded 10,000 times, the replay took 0.4 s.
With it recorded once as repeatable, it took 289 s, and 194 s in another run. That's 20 to 30 ms for
each poll of 15 bytes.

### For the owner to decide
These follow the written rules too, and their numbers go on from the list above.

**A wrong reply, and `finish` still succeeds:**

13. A kind that no request has is accepted in a reply, though `pair` refuses it as a typo. If the
    request has `id("k1")` and that's now `z9`, then `fresh("k1", "order")` gives `k1`.
14. A search with an empty list of kinds swaps nothing. Identifiers that have no kind need
    `search: [("/self", [""])]`, which README.md doesn't show.
15. `fresh_within` knows nothing of JSON's escapes. If `k1` is now `dom\user`, then `{"id":"k1"}`
    becomes `{"id":"dom\user"}`, which isn't JSON. A search by `fresh_json` does the same to JSON
    that's inside a string. And `José` stays as recorded where it's spelled `Jos\u00e9`.
16. An identifier's path with a `*` turns off a search that it overlaps. With `/*` for identifiers and
    `/self` to search, `{"id":"k1","self":"/o/k1"}` becomes `{"id":"z9","self":"/o/k1"}`.

**A client's mistake passes:**

17. A client can make up a session that the service should have given it. Record a login whose reply
    is `s1`, and then a purchase with the key `id("s1")`. A purchase with the key `other` is answered
    before any login, the login then returns `other`, and `finish` succeeds.

**The reason for a failure is hidden:**

18. A miss can blame the order when the order was right. Recorded `1` is now `2`, and the next two
    entries are the same request, with the replies `2` and `3`. That request is refused because `2`
    would clash. But the miss names the later entry, says "it's too early for that entry:
    entries[1] comes first", and never mentions the clash.
19. A test that fails at `finish` prints the raw record, unused entries first. With 30 of those, it's
    cut off before the miss that explains the failure, which is only in a file that Stet names.

**Time, memory and panics:**

20. Each route or path slows every request, even if the first one fits. 100,000 small entries took
    1 s with one route, 4 s with 50 and 33 s with 500. With 100 JSON paths they took 20 s.
21. A client that retries can fill the memory. 100 small requests that missed a recorded body of a
    megabyte made a report of 354 MB, and the program used 4 GB.
22. If tasks share a replay as README.md suggests, the panic for a faulty `swap_ids` ends the whole
    program, even inside `tasks.isolated`.
