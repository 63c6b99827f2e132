# Notes

## Open questions about the spec
None.

## Rules that always hold
1. No recorded reply is given twice, unless I marked it repeatable.
2. A conversation's replies come in their recorded order with none skipped, not even a repeatable
   one, and conversations don't have to take turns.
3. I only get a reply that was recorded for a request with the same fields and conversation key,
   apart from fresh identifiers.
4. A recorded identifier has the same fresh one throughout a replay, in requests and in replies,
   whether it's plain or percent-encoded as README.md says, and no two share one.
5. A refused request uses nothing up, and tells me the closest entry and how it differs. If it
   matches its conversation's next entry, whose reply would clash, the miss shows a clash.
6. The final report lists exactly the entries that were never used.
7. I never get a reply from a `swap_ids` whose calls differ from those that it makes when no
   identifier changes.
8. Two URLs or JSON bodies match just when they're the same by README.md's rules, apart from fresh
   identifiers and what I left out.
9. A JSON reply is still JSON, and changes only at the paths that I named.
10. `pair` works just as if a request had brought the fresh identifier: replies carry it, requests
    have to use it, and if it's a key, it gets that conversation. But `pair` uses no entry and adds
    nothing to the report, even if I never use the pair. Repeating a pair succeeds, giving either
    identifier another partner fails, and a failure changes nothing.
11. Swapping identifiers never splits a percent escape in a searched text.

## Other rules
### Matching a request
- A repeat can't bring a new identifier. So a poll that has a new request id each time has to leave
  that id out of its fields.
- The order of fields only matters among those with the same name. The second is shown as `name[1]`.
- An empty identifier is compared exactly, so code that forgot to generate one is refused. That
  includes an empty segment of a URL, which a route's braces do fit.

### Failures
- A miss only lists a clash in the entry's reply if the request has no differences, and then just
  one. Giving the two identifiers different kinds avoids a clash.
- A different conversation key counts as one difference. A tie for closest goes to the request's own
  conversation, then to an entry that's next, repeatable, waiting or used, in that order, and then
  to the earliest.
- `pair` gives one reason for failing: an empty text, or else an identifier that no recorded request
  has, or else a pair that's in the way.
- Two calls of a `swap_ids` differ if they aren't the same one of `fresh`, `fresh_within` and
  `fresh_json`, or if they list their kinds or paths in another order. A call with an empty text
  counts too, and so does one with a body that isn't JSON.
- A malformed path or route panics even if the text is bad input, or an earlier one fits.

### Searching a text
- A search never splits a run of ASCII letters and digits, except that an identifier may start right
  after an escape such as `%2F`, `\n` or `\u003c`. That goes by the text as it's written, and not as
  it would be decoded. So `a/` isn't found in `a%2Fb`, nor `José` in `Jos%C3%A9e`, though it is in
  `Josée`.
- A text doesn't count as holding an identifier that loses an overlap in it.

### URLs and JSON bodies
- A route's other segments are percent-decoded as a URL's are, so `%7B` is a plain brace. A route is
  malformed if it doesn't decode, has a `?` or a `#`, or has braces that aren't around a whole
  segment.
- In a query, `a` is the same as `a=`, and an empty query is the same as none. If a parameter is
  given two kinds, the first wins.
- A URL's `#fragment` isn't part of its last segment or parameter. It's a field of its own, which is
  decoded and compared exactly.
- A URL or a body that has a fault is compared whole even if that's in a part that I left out.
- In a path, `0` fits both item 0 and a member named `0`, while `00` and `-` fit no item. The empty
  path is the whole body, which can be an identifier but is never left out.
- An object whose members are all left out is the same as `{}`.
- Half of a surrogate pair, such as a lone `\ud83d`, only matches the same half, and a reply keeps
  it. A string that has one can be searched, but is never an identifier itself.
- If the name of an array or an object is over 500 bytes, counting the way to it, the fields inside
  it have just its end and its SHA-256 digest. Otherwise a megabyte could need many gigabytes.
