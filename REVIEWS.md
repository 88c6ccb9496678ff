# Reviews

## 2027-01-08, of 757135d
Two bugs, both minutes of work where a second would do. I saw no untrue line, lost data or panic.

### Bugs
Both use this model of 40 services. Each needs 2 of its 3 copies, and a copy needs its rack and the three services before. `python3 model.py RACKS KIND` prints the upload, which has at most 175 pieces.

```python
import sys
racks, kind = int(sys.argv[1]), sys.argv[2]
print("upload m")
for r in range(racks): print(f"component rack-{r}")
for s in range(40):
    before = " ".join(f"s{d}" for d in range(max(0, s - 3), s))
    for c in range(3): print(f"{kind} s{s}-{c} needs all of rack-{(3 * s + c) % racks} {before}")
    print(f"service s{s} needs 2 of s{s}-0 s{s}-1 s{s}-2")
print("end")
```

**1. A plain search of a model with three components runs out of time, and misses a pair of racks.**
- Input: `model.py 3 service`, and then `search m s39`.
- Right answer: the three pairs of racks and `ended 1 complete`, at once. README.md warns that the problem is exponential, but this model has only eight outages. `search m s39 only *` asks the same question, and is answered in 0.02 s.
- Seen: `rack-0 rack-1` and `rack-0 rack-2`, and after 60 s `ended 1 timed_out finished 1`. It never sent `rack-1 rack-2`. With `seconds 400`, it took 212 s.
- If the copies can break too (`model.py 3 component`), `search m s39 size 2` times out with 75 of the 363 pairs, and takes 371 s to find them all. There are only 7,503 pairs to try.

**2. A question about 15 racks doesn't end in 400 s, though one about 12 takes 0.02 s.**
- Input: `model.py 15 component`, and then `search m s39 only rack-*`.
- Right answer: 15 pairs of racks and `ended 1 complete`, within seconds. NOTES.md says that narrowing saves the work, and README.md warns only of "dozens of components". A Python loop tries all 32,768 outages in 0.6 s.
- Seen: the 15 pairs, and then `ended 1 timed_out finished 5`, both after 60 s and with `seconds 400`. So I'm never told that there are no more. With 13 racks it completes, in 33 to 50 s.

### For the owner to decide
README.md or NOTES.md names each of these gaps, so I don't count them as bugs.
- **Should a `#` that's directly followed by a letter or a digit, after a piece's words, be refused?** A stray space gives a falsely safe answer. With `component feed`, `component pdu #1 needs feed` and `service s needs pdu`, a check with `feed` broken says `up`, and a search ends `complete` without `feed`.
- **Is it all right that one very large combination takes minutes?** A service that needs any of 9,999 components has just one, and its search took 209 s. With 4,000 it took 17 s, and with 1,000, 0.6 s.

### What I tried
All on the built server.
- Thousands of random models of up to 10 components, against trying every outage. They had checks, patterns, `broken`, `only`, `except`, `size` and `count`, and pieces named like keywords. All agreed.
- Odd text: a byte order mark, no-break spaces, bad UTF-8, control characters, odd numbers, names like paths or of 900 KB, an HTTP request, and requests and uploads that were cut short.
- Eight kills during uploads by four clients, which lost no confirmed model. A linked data folder works. A second server on one folder, and a store that was cut short, are refused.
- 400 searches started and canceled without waiting, uploads and checks during searches, and a shutdown during one. Another client's quick check took under 5 ms beside eight of the slowest checks.
- The time taken by some 70 models of pools, shards, tiers and chains of services, narrowed and not.

## 2027-01-08, of 4478f52
A second review of the same code, which looked where the first didn't. I found no new bug. The two above haven't been fixed.

### For the owner to decide
Each of these is a gap that README.md or NOTES.md touches on, or is the way of the server's library, so I don't count them as bugs.
- **Is it all right that a quick question waits behind about 400 KB of a search's lines?** With TICKET.md's `pool`, I ran `search pool web seconds 200`, read steadily, and after 5 s sent a `check` on the same connection. Its answer came after 0.3 s when reading 1 MB a second, 2.8 s at 100 KB, and 41 s at 10 KB. A script that spends 10 ms on each combination waits 10 s for `canceling`. Rule 6 of NOTES.md gives no such warning. A second connection avoids the wait for a `check`, but can't cancel the search.
- **Should README.md tell people to allow several times more disk?** It says that a full catalog takes a little over 1 GB. Uploading 1,000 models of nearly 1 MiB, 20 ms apart, took up to 2.4 GB, which fell to 1.05 GB within 90 idle seconds. Replacing each three times took up to 5.8 GB, and still 3.7 GB after 90 idle seconds. Memory stayed as README.md says.
- **Is it all right that a rule which changes no answer keeps a search from completing?** Take 60 hosts in 20 shards, each of which needs 2 of its own 3 hosts. A service that needs all the shards gives its 60 pairs and `complete` at once. Let it also need a quorum of 31 of the 60, which can't be lost before a shard is. It gives the same pairs, and after 300 s, `timed_out finished 29`. With 13 shards it completes in 1 s.
- **Should a name such as `HTTP/2` be refused, or warned of?** Upload `component HTTP/2` as `edge`. As a connection's first request, `search edge HTTP/2` is taken for HTTP, and the connection closes with no reply and no `bye`. As a later request, it works.
- **Should README.md say to stop the server before moving its data?** Just after an upload, I moved the data folder and put a copy in its place. An upload straight afterward got `saved`, but went only to the moved folder, so it was missing after a restart. With a pause of 0.3 s or more before it, it rightly got `not_saved`.

### What I tried
All on the built server.
- Checks, uploads and deletes that were sent all at once and followed by a half-close, beside 0, 1 and 8 searches. Each got its reply, and each search its `ended` line.
- Clients that read from 5 KB to 1 MB a second. Slow readers that upload 10,000 lines or send 100 checks during a search. Requests that were split across pauses of up to 40 s, for 150 s, and an upload with a pause of 130 s.
- 1,800 connections that were reset during searches, uploads and checks, which left no work, files or memory behind. 100 clients with 8 searches each, and then SIGINT: a check took 3 ms, and every search was ended properly. The same on one core, and in 100 MB of memory, where 97 got `bye full`.
- The store: a full catalog that was replaced, killed and restarted, full memory, a limit on file size, files that were removed or replaced while in use, and a flipped bit at each of 141 places. A damaged store was either refused or gave the right answers.
- Chains and cycles of 10,000 pieces, and a pool beside 9,600 pieces that it doesn't need.
- The time taken by some 140 more models, with `count`, `size`, `broken` and `only`. They had hosts on two racks, grids of racks and switches, overlapping shards and quorums, and meshes of up to 200 services.
