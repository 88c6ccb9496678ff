# Smallest Ways to Fail

This is a server that tells you whether your backups really protect a service. You upload a model of what needs what, down to the racks and power feeds. It then sends you the combinations of broken components that would take the service down, smallest first, so you can see which backups share a weakness. You can also ask what one particular outage would do.

## Trying it
Build the server and start it.

    stet build
    tmp/main --port 7000 --data data

It prints `listening on port 7000`, and keeps that terminal until you stop it with Ctrl-C. It keeps its models in the `--data` folder. It listens only on 127.0.0.1 and has no sign-in, so everyone on your machine shares the same models.

Its first start also prints three warnings, and none of them means that anything is wrong.
- The lines that begin with `app:` and `journal:` say that the folder had no data, so the server has started with none. If you set `DATA_THERE=1` for later starts, it will refuse to start when its data is missing.
- The line that begins with `backup:` says that the server knows of no backup of the folder. It comes at every start, unless you set `BACKUP_SENT=none` or set up the backup that it describes.

The protocol is lines of words over TCP, so `nc` will do as a client, and so will bash. Run this in a second terminal. It uploads a model of a shop, asks about one outage, and then searches for all the ways to stop the shop's writes.

```bash
exec 3<>/dev/tcp/127.0.0.1/7000
cat >&3 <<'REQUESTS'
upload shop
component feed-a
component feed-b
component rack-1 needs any of feed-a feed-b
component rack-2 needs any of feed-a feed-b
component db-1 needs rack-1
component db-2 needs rack-1
component db-3 needs rack-2
service writes needs 2 of db-1 db-2 db-3
end
check shop writes db-1 rack-2 feed-a
search shop writes
REQUESTS
sed '/^ended/q' <&3
```
It prints these lines.
```text
saved 8
down db-1 rack-2
started 1
found 1 rack-1
finished 1 1
found 1 feed-a feed-b
found 1 db-1 db-2
found 1 db-1 rack-2
found 1 db-1 db-3
found 1 db-2 rack-2
found 1 db-2 db-3
ended 1 complete
```
The `down` line says that the outage stops writes, and that repairing either `db-1` or `rack-2` would bring them back. Each `found` line gives the search's id, and then one way to stop writes. The first of them shows the weakness: there are three copies of the database, but losing `rack-1` alone is enough.

Stop the server before you move or replace its data folder, or a model that it says it saved may go only to the old one.

## Models
A model has a line for each piece, in any order and with no cycles.

    component NAME [NEEDS]    can break, and is also down if its needs aren't met
    service NAME NEEDS        can't break, and is down only if its needs aren't met

NEEDS is `needs all of A B C`, `needs any of A B C`, `needs 2 of A B C` (at least two have to work), or just `needs A`. The name of a piece or a model is made of ASCII letters, digits and characters from `-_.:/`.

A line's first `#` begins a comment if it starts the line, or follows a space or a tab. Anywhere else, as in `pdu#1`, the model is refused. That can't catch a stray space: in `component pdu #1 needs feed`, all from the `#` on is a comment, so `pdu` needs nothing.

A model is also refused if a line holds a control character, even in a comment. Those are U+0000 to U+001F except the tab, U+007F to U+009F, U+2028 and U+2029. Lines may end in CR LF, and a comment may hold any other text.

A model that an earlier version saved may break these rules. You can still list, show, replace and delete it, but a `check` or a `search` gets the refusal that its upload would now get. `show` sends each of its control characters as one space.

## Requests
Each request gets one reply, in order. SERVICE may be any piece of the model. [Limits](#limits) says how large a request may be, and how long it may take.

| Request | Reply |
|-|-|
| `upload MODEL`, the model's lines, and `end` | `saved PIECES`, once it's on disk. It replaces a model of that name. |
| `models` | `ok N`, and N lines with a name on each |
| `show MODEL` | `ok N`, and the model's N lines |
| `delete MODEL` | `deleted` |
| `check MODEL SERVICE [COMPONENT...]` | With those components broken, `up` or `down`. A COMPONENT may be a pattern. After `down` comes each component whose repair alone would bring the service back. |
| `search MODEL SERVICE [seconds N] [size N] [count N] [broken LIST] [only LIST] [except LIST]` | `started ID`. It runs for 60 seconds unless you give a time, `size` is the largest combination to look for, `count` is the most combinations to send, and the lists narrow it. Options come in any order. |
| `cancel ID` | `canceling ID` |

A refusal is `error CODE`, sometimes with details. The codes are `usage`, `bad_model`, `no_such_model`, `no_such_piece`, `no_such_search`, `not_a_component`, `already_down`, `too_many_models`, `too_many_searches`, `interrupted`, `not_saved` and `maybe_saved`. When the server closes a connection in good order, it says `bye` and one of `unknown_command`, `too_long`, `idle`, `full` or `shutdown`.

## Searches
A search's lines arrive between replies, so you can go on sending requests, and start more searches.

| Line | Meaning |
|-|-|
| `found ID COMPONENT...` | These stop the service, and repairing any one of them brings it back. Smaller combinations come first. |
| `finished ID N` | Every combination of N or fewer has been sent. N may skip sizes that have none. |
| `ended ID complete` | Every combination of any size has been sent. |
| `ended ID REASON finished N` | Every combination of N or fewer has been sent, and there may be larger ones that weren't. REASON is `canceled`, `timed_out`, `size_limit` or `closing`. |
| `ended ID count_limit finished N` | Every combination of N or fewer has been sent, and a larger `count` would show more. The one that was held back has N + 1 members, so N may be 0. |

`ended` is always a search's last line. Searches end with their connection, even if you close only its sending side.

`search shop writes count 20` sends just the first 20 combinations of the same search without `count`. The search ends with `count_limit` when it comes to one more, which it doesn't send. Until then it goes on as usual, so it may send all 20 and still end `complete`, or run out of time while it looks for another.

## Narrowing a search
    search shop writes broken rack-2         With rack-2 out, what else would stop writes?
    search shop writes only rack-*,feed-*    Which racks and feeds would do it?

| Option | Meaning |
|-|-|
| `broken LIST` | These components are already broken, and stay so. It wins over the other two. |
| `only LIST` | Just these may break besides. Without it, any may. |
| `except LIST` | These may not break, even if `only` has them. |

The search sends the combinations of further failures, and their order, `size` and `finished` count just those. A component that may not break still goes down when its needs aren't met, and takes down what depends on it. If `broken` alone stops the service, the reply is `error already_down`.

**`finished` and `complete` speak of the narrowed question alone.** `search shop writes only db-3` finds nothing and ends `complete`. That means that losing `db-3` wouldn't stop writes, and not that nothing would.

### Names and patterns
A LIST is one word, of items separated by commas. An item is a name, or a pattern if it has a `*`. Each `*` matches any run of characters, even none, and a pattern stands for every component whose whole name it matches, in the same letter case. It never matches a service, and MODEL and SERVICE are never patterns. Items may overlap or repeat.

Every item is checked, even one that another option overrides.

| Slip | Reply |
|-|-|
| An unknown name, or a pattern that matches no component | `error no_such_piece ITEM` |
| A service's name | `error not_a_component NAME` |
| A missing LIST, an empty item, or one of the three options twice | `error usage` |
| Too many patterns, or one that's too long | `error usage` |

## Limits
| What | Limit |
|-|-|
| A name | 64 characters |
| A model | 10,000 pieces, and 1 MiB of text |
| A request's line | 1 MiB |
| Models on the server | 1,000 |
| Searches at once on a connection | 8 |
| A search's `seconds` | 1 to 3,600, which is an hour |
| A search's `size` | at least 1 |
| A search's `count` | 1 to 1,000,000,000 |
| Patterns in a `search` or a `check` | 100 in all its lists together, each of up to 64 characters (not bytes) |

### Connections
A line or an upload of over 1 MiB closes the connection. So does going 70 minutes without a request, or leaving a line unfinished for a minute.

So that a web page can't send it requests, the server drops a connection whose first line looks like a web request, with no reply and no `bye`. `check edge HTTP/2` looks like one. Send a blank line before it to avoid that. Later lines aren't affected.

If you read slowly, a reply may wait behind several hundred KB of combinations, even the reply to a `cancel`. At 10 ms a line, that can be ten seconds, or minutes if the lines are short. A `check` on a second connection doesn't wait for them. To cut a flood short, give the search a `count`, or close the connection.

If you read nothing for a minute while output is waiting, you're disconnected. That can also happen if you read only a kilobyte a second, since TCP hides such small reads.

### Memory and disk
Memory isn't rationed. A full catalog, of 1,000 models of 1 MiB, takes a little over 1 GB of memory, and clients and their searches need more. If memory runs short, requests end in a reset of their connection.

Allow 13 GB of disk for a full catalog, or twelve times the size of your models, since old copies stay on disk for a time. Filling the catalog has taken 2.4 GB at the peak, and replacing its models up to 5.8 GB.

### How long a search takes
Take any model of up to 200 pieces, with up to 1,000 needs in all. **If there are at most 40,000 ways to choose N or fewer of the components that may break, a search gets through size N within 10 seconds,** narrowed or not.

| Components that may break | Within 10 seconds, it |
|-|-|
| up to 15 | completes |
| up to 22 | finishes size 5 |
| up to 31 | finishes size 4 |
| up to 62 | finishes size 3 |
| up to 200 | finishes size 2 |

That's on an otherwise idle server, for a client that keeps reading, unless the search's own options end it first. Components that the service doesn't depend on needn't be counted. Nothing changes suddenly past those limits: the longest that a search can take grows with the number of ways, which one more component at most doubles, and with the size of the model.

Many searches are far quicker. One of 200 replicated services on 100 shared hosts finds its 5,000 combinations in well under a second. But the problem is exponential, and many models will finish only their smaller sizes. A large quorum may keep a search from completing, even if it changes no answer, and one combination of thousands of members may take minutes.

Narrowing a search saves work. A question about three racks and 10,000 hosts takes a few hundredths of a second. But if dozens of components may break, the problem is still exponential.

## What's proved, and what's only tested
You can count on the answers. For every model, it's proved that each combination in a search really stops the service, and that the search has missed none in the sizes that it says it finished.

The proofs begin once the server has read your model and your request, and end before it spells out the answer. They say nothing about speed or memory. They take Stet's libraries on trust, and assume that the code which matches a pattern or spells out a line returns.

### What's proved
**A search tells the truth, wherever it's cut off.**
- Each combination stops the service, and repairing any one of its members brings the service back. It lists each member once, however many pieces share it.
- Smaller combinations come first, none comes twice, and none is larger than your `size`.
- A line that says `finished N` comes after every combination of N or fewer. One that says `complete` comes after them all, and nothing follows `ended`.
- Once a search has ended `complete`, any outage that it allows and that would stop the service includes a combination that it sent. So if it sent none, the service survives losing every component that may break, all at once. After any other ending, there may be more ways to stop it.
- A search sends no more combinations than your `count`. It ends with `count_limit finished N` only after just that many, and only if it has held back another, of N + 1 members and within your `size`.
- In a narrowed search, all of that is true of the further failures. Each combination holds only components that may break and aren't broken yet, and stops the service along with those that are.
- No step of a search hangs or stops with an internal error, and each one brings it nearer to being complete.

**A check gives the right answer.** It says `up` or `down` as the model does, with just the right single repairs. Working that out doesn't hang or stop with an internal error.

**Names and lists mean what this page says,** given which names a pattern matches.
- A name finds the piece that has that name. An item stands for the component that it names, or every component that it matches, and never for a service.
- A `check` or a `search` is refused if its SERVICE is unknown, or if any item stands for no component. So is a search whose `broken` alone stops the service. Nothing else that the names stand for causes a refusal.
- What's already broken is just what `broken` stands for. What may break is just what `only` allows, less `except` and `broken`.

**Comments and listings don't mislead you.**
- Dropping a comment keeps all that's before the line's first `#`, and cuts no word short. The line is refused just when that `#` follows something other than a space or a tab.
- In an `ok N` reply, N is the number of lines that follow. Each control character inside one becomes a space, and the rest is unchanged.

### What's only tested
- **Reading and spelling out.** Tests cover the reading of models and requests, which names a pattern matches, the wording of replies, and which error a refusal gives. They also check that each request gets one reply, and uses the model and the options that you typed. The answers for random models are compared with those of a slow, simple version.
- **Delivery.** A search's lines are handed on three times on their way to you. Each handover is proved to skip and repeat none, until the search ends or a write fails. It's also proved that ending one search leaves the others alone, and that no reply or line of a search is sent after a failed write. But only tests show that the handovers join up and keep moving, and that an interrupted search gets its `ended` line with the right reason. They cut long searches at random points, with cancels, time limits, bad lines and shutdowns.
- **Counts.** A search with a `count` is tested to send the same lines as one without, until it comes to a combination too many.
- **Saved models.** Tests show that a confirmed upload or delete survives a crash, that `show` sends the whole model, and that a search keeps its version of one. They also show that a control character or a misplaced `#` is refused with the right line number, even in a model that was saved earlier.
- **Speed and fairness.** The ten seconds under [Limits](#limits) are timed on the built server, with drawn models of the largest sizes. Tests also show that a question about a few racks ends quickly, that checks are answered while searches run or patterns are matched, and that costly searches don't starve a small one.
- **The other limits.** Tests cover the limits on sizes and times, and what happens to a client that's idle, stops reading, begins like a web request, or finds the server full.

One rule is checked each time that a model is read. Every piece has to be added under a new name, after those that it needs, and with none of them twice.

## The code
Each name in bold is a file in src, and the lemmas are in src/proofs.
- **model** says what a model means, **model_text** reads one, and **outage** works out what's down.
- **selection** finds the components that names and patterns stand for. A **question** cuts its model down to what's still up and may break, and a search runs on what remains.
- **search** walks a tree of assumptions, in one pass for each size. In each **branch**, a **survey** finds what still matters, an **estimate** bounds the size, and **choice** picks what to assume next. A pass that's taking about as long as trying every outage would starts over as a **sweep**, which does just that.
- **talk** serves a connection. **request** reads each request, and **commands** carries it out, with the models in the saved **catalog**. **answer**, **refusal** and **listing** spell out what's sent, and **control** says which characters aren't safe to send.
- A **session** holds a connection's searches, and **worker** runs them on helper threads, in turns that are measured in **effort**. Each has a **transcript**, which makes its lines and says when one is true.

To check a change, run `stet prove --thorough`, and then `stet test --thorough --scripts`. AGENTS.md says where the tests are.
