# Notes

## Open questions
None.

## Rules that must always hold
1. Every combination that I'm shown stops the service.
2. Repairing any one member of a combination brings the service back.
3. A shared component counts once, however many pieces need it.
4. Combinations come smallest first, and none comes twice.
5. When a search says that it finished a size, I've been sent every combination of that size and below. However it's interrupted, it claims nothing about larger ones.
6. My quick questions and cancels are answered while searches continue.
7. A model that the server said it saved is still there after a crash, and a search never mixes two versions of one.
8. No part of a word in my model is silently dropped as a comment.
9. A model that an earlier version saved is still there, and no request about it closes my connection.
10. Whatever was uploaded, and whenever, `show` sends just as many lines as it announces, with no control character inside any.
11. Every combination of a narrowed search holds only components that may break, stops the service along with what's already broken, and has no member to spare.
12. When a narrowed search says that it finished a size, I've been sent every such combination of that size and below, smallest first and once each.
13. A search never sends me more combinations than my `count`.
14. A search ends with `count_limit` only if it has sent just that many, and there's another that it would have sent.
15. A search of a small model that has few outages to try ends quickly, however I word it. README.md gives the numbers.
16. A quicker search misses no combination, and claims no size that it hasn't finished.

For a narrowed search, rules 1, 2 and 5 are read as 11 and 12 put them.

## Other rules
The owner has decided these:
- The server listens only on the loopback address, and everyone who can reach it shares all the models.
- A `component` can break, even if it needs others, and a `service` can't. Only components appear in combinations.
- A model is refused if a piece lists a need twice, since that's likely a slip that would hide a missing replica.
- Replies stay in order, so a cancel waits behind a slow `check` on its own connection. That connection's search lines wait too, while their time runs.
- Memory isn't rationed. A client is admitted with room for one large search, though it may run eight.
- A slip must never pass for a safe answer, so every item of a request is checked, even one that another option overrides.
- Narrowing saves the work too. A question about three racks ends quickly, even where the full search never would.
- A search's items are matched in the version of the model that it searches, and other clients are answered meanwhile.
- `no_such_piece` repeats an item as it was typed.
- An upload's `end` line isn't part of the model, so spaces, tabs, CRs and form feeds around `end` are ignored, as they are in a request.
- Only the CR just before an LF belongs to a line's ending. So a model's line that ends in CR CR LF has a control character.
- The limit of 100 patterns is on all of a request's lists together, and a repeated pattern counts each time. A pattern's length is in characters, not bytes.
- Only `*` is special in a pattern. One that has a `?`, a `[` or a backslash matches nothing, since no name has those.
- A search's time starts once its items have been matched.
- `seconds`, `size` or `count` may be given twice. Each has to be valid, and the last one counts.
- `count N` gives the first N combinations of the same search without it. Having sent them, a search goes on until it comes to another, or ends as it would have.
- One combination of thousands of members may take minutes.
- A large quorum may keep a search from completing, even if it changes no answer.
- A `#` after a space always begins a comment.
- A slow reader's replies may wait behind several hundred KB of its own searches' lines. Rule 6 allows that.
- Web requests are kept out, even though that drops a first request which looks like one.
- The server has to be stopped before its data is moved. Rule 7 assumes that.

These are as built:
- A component that's named or matched twice counts once.
- A comma doesn't separate the items of a `check`.
- After `count_limit finished N`, the combination that was held back has N + 1 members. So N is 0 if the count runs out among single components.
- The names on a line are in ASCII order. Combinations of one size come in no promised order.
- A search that reaches its `size` ends with `complete` if it already knows that there are no larger combinations. So `size_limit` doesn't mean that there are any.
- A search's id belongs to its connection, and counts from 1. Canceling one that has ended is `error no_such_search`.
- A search pauses for a client that isn't reading, and its time keeps running. A client that reads nothing for a minute while output is waiting is disconnected. So may be one that reads only a kilobyte a second, since TCP hides such small reads.
- A connection that's reset, as when the server runs out of memory, gets no `ended` line. The last `finished` line still holds.
- A shutdown goes on answering requests for about 3.5 seconds. A client then has 5 more to read its last lines, or it's reset. So one that has stopped reading makes a shutdown take about 9 seconds.
- A connection's requests are answered one at a time, so a slow `check` delays what's behind it, and the lines of its searches. One that names thousands of components in the densest model takes seconds.
- All clients' searches take turns, and the wait counts toward a search's time. A turn is a few milliseconds, but at least one step, and a step can cost as much as a slow `check`.
- An upload is always read up to a line that says just `end`, and only then refused, even if its name is missing or bad.
- Blank lines between requests are ignored. A line that doesn't begin with a command closes the connection, and so does a line or an upload of over 1 MiB, 70 minutes without a request, or a line that's left unfinished for a minute.
- The server takes as many clients as its memory and file descriptors allow. The next is told `bye full`, unless it can take the place of one that has sent nothing.
