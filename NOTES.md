# Notes

## Open questions about the spec
- **May an identifier end at an escape that a letter or a digit follows, as `a/` does in `a%2Fb`?**
  Taken as no, since word edges go by the text as it's written, and only an identifier's start has
  an exception for escapes. So `José` isn't found in `Jos%C3%A9e`, though it is in `Josée`.

## Rules that always hold
1. No recorded reply is given twice, unless I marked it repeatable.
2. A conversation's replies come in their recorded order with none skipped, and conversations don't
   have to take turns.
3. I only get a reply that was recorded for a request with the same fields and conversation key,
   apart from fresh identifiers.
4. A recorded identifier has the same fresh one throughout a replay, in requests and in replies,
   whether it's plain or percent-encoded as README.md says, and no two share one.
5. A refused request uses nothing up, and tells me the closest entry and how it differs.
6. The final report lists exactly the entries that were never used.
7. I never get a reply from a `swap_ids` whose calls differ from those that it makes when no
   identifier changes.

## Other rules
- A request can't skip an entry of its conversation, even a repeatable one.
- A repeatable entry can be used again until its conversation moves on to the next entry.
- A repeat can't bring a new identifier. So a poll that has a new request id each time has to leave
  that id out of its fields.
- An identifier that a reply holds before any request has brought it goes out as recorded, and
  stands for itself from then on. A later request that gives it a fresh one is refused.
- A new identifier that's a conversation key opens the earliest unclaimed conversation that it
  matches.
- If a text is searched for two kinds that both have an identifier, such as user 7 and order 7, the
  first kind listed that changes it wins.
- If a request matches both a repeatable entry and the next one of its conversation, it gets the
  next.
- A repeatable entry that never answered counts as unused.
- The order of fields only matters among those with the same name. The second is shown as `name[1]`.
- An empty identifier is compared exactly, so code that forgot to generate one is refused.
- A request is refused if its reply would send out a recorded identifier that's already the fresh
  one of another. Giving the two different kinds avoids that.
- `fresh_within` only finds identifiers that some recorded request has. It never splits a run of
  ASCII letters and digits, except that an identifier may start right after an escape such as `%2F`,
  `\n` or `\u003c`. That goes by the text as it's written, and not as it would be decoded.
- A text doesn't count as holding an identifier that loses an overlap in it.
- Two calls differ if one is `fresh` and the other `fresh_within`, or if they list their kinds in
  another order. A call with an empty text counts too.
- A miss only lists a clash in the entry's reply if the request has no differences, and then just
  one.
- A different conversation key counts as one difference. A tie for closest goes to the request's own
  conversation, then to an entry that's next, repeatable, waiting or used, in that order, and then
  to the earliest.
