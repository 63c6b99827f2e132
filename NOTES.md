# Notes

## Open questions about the spec
- **May a request skip an entry of its conversation?** Taken as no. If A, B and C were recorded, C
  is refused until B has been used, even if B is repeatable.
- **When may a repeatable entry be used again?** Taken as: until its conversation moves on to the
  next entry. After that, a repeat would be out of order, and its reply could be stale.
- **May each repeat bring a new identifier?** Taken as no, since a recorded identifier has one fresh
  one. So a poll that has a new request id each time has to leave that id out of its fields.
- **What if a reply holds an identifier that no request has brought yet?** Usually the service made
  it up, so it goes out as recorded and stands for itself from then on. If it was really made up by
  a request of another conversation that hasn't arrived yet, that request is then refused. Allowing
  it would give one recorded identifier two meanings.

## Rules that always hold
1. No recorded reply is given twice, unless I marked it repeatable.
2. A conversation's replies come in their recorded order with none skipped, and it never has to
   wait for its turn behind another conversation.
3. I only get a reply that was recorded for a request with the same fields and conversation key,
   apart from fresh identifiers.
4. A recorded identifier has the same fresh one throughout a replay, in requests and in replies, and
   no two share one.
5. A refused request uses nothing up, and tells me the closest entry and how it differs.
6. The final report lists exactly the entries that were never used.
