# Notes

## Rules that must always hold

### What a search says
- Every combination that I'm shown holds only components that may break, and stops the service along with whatever is already broken. Repairing any one of its members brings the service back.
- A shared component counts once, however many pieces need it.
- Combinations come smallest first, and none comes twice.
- When a search says that it finished a size, I've been sent every combination of that size and below. However it's interrupted, it claims nothing about larger ones.
- A search never sends me more combinations than my `count`. It ends with `count_limit` only if it has sent just that many, and there's another that it would have sent.

### How long I wait
- My quick questions and cancels are answered while searches continue, though they may wait behind lines that I haven't read yet.
- A search of a small model that has few outages to try ends quickly, however I word it. README.md gives the numbers.

### My models
- A model that the server said it saved is still there after a crash, unless its folder was moved while the server ran.
- A model that an earlier version saved is still there, and no request about it closes my connection.
- A search never mixes two versions of a model. It matches its items in the version that it searches.
- No part of a word in my model is silently dropped as a comment.
- Whatever was uploaded, and whenever, `show` sends just as many lines as it announces, with no control character inside any.

## Other rules
These are the ones that neither SPEC.md nor README.md gives.

### Uploads
- An upload is always read up to a line that says just `end`, and only then refused, even if its name is missing or bad. Spaces, tabs, CRs and form feeds around `end` are ignored, as they are in a request.
- A model is refused if it has no pieces, defines one twice, needs one that it doesn't define, or has a count that isn't from 1 to the number of needs.
- A model is refused if a piece lists a need twice, since that's likely a slip that would hide a missing replica.
- Only the CR just before an LF belongs to a line's ending. So a model's line that ends in CR CR LF has a control character.

### Items and options
- A component that's named or matched twice counts once.
- A comma doesn't separate the items of a `check`.
- Only `*` is special in a pattern. One that has a `?`, a `[` or a backslash matches nothing, since no name has those.
- `no_such_piece` repeats an item as it was typed.
- A repeated pattern counts toward the limit each time.
- `seconds`, `size` or `count` may be given twice. Each has to be valid, and the last one counts.

### Searches
- A search's id belongs to its connection, and counts from 1. Canceling one that has ended is `error no_such_search`.
- The names on a line are in ASCII order. Combinations of one size come in no promised order.
- A search that reaches its `size` ends with `complete` if it already knows that there are no larger combinations. So `size_limit` doesn't mean that there are any.
- A search's time starts once its items have been matched. Other clients are answered during the matching.
- All clients' searches take turns, and the wait counts toward a search's time. A turn is a few milliseconds, but at least one step, and a step can cost as much as a slow `check`.
- A search pauses for a client that isn't reading, and its time keeps running.

### Connections
- A connection's requests are answered one at a time. So a slow `check` delays what's behind it, even a `cancel`, and the lines of that connection's searches, whose time keeps running. One that names thousands of components in the densest model takes seconds.
- Blank lines between requests are ignored, and any other line that doesn't begin with a command closes the connection.
- The server takes as many clients as its memory and file descriptors allow. It allows each the memory for one large search, though a client may run eight. The next is told `bye full`, unless it can take the place of one that has sent nothing.
- A connection that's reset, as when the server runs out of memory, gets no `ended` line. The last `finished` line still holds.
- A shutdown goes on answering requests for about 3.5 seconds. A client then has 5 more to read its last lines, or it's reset. So one that has stopped reading makes a shutdown take about 9 seconds.
