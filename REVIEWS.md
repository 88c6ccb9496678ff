# Reviews

## 2027-01-08, of 757135d
Two bugs, both minutes of work where a second would do. I saw no untrue line, lost data or panic.

### Bugs
Both use this model of 40 services. Each needs 2 of its 3 copies, and a copy needs its rack and the three services before. `python3 model.py RACKS KIND` prints the upload, which has at most 175 pieces.

```python
import sys
racks, kind = int(sys.argv[1]), sys.argv[2]
print("upload m")
for r in range(racks): print(f"component rack-{r}")
for s in range(40):
    before = " ".join(f"s{d}" for d in range(max(0, s - 3), s))
    for c in range(3): print(f"{kind} s{s}-{c} needs all of rack-{(3 * s + c) % racks} {before}")
    print(f"service s{s} needs 2 of s{s}-0 s{s}-1 s{s}-2")
print("end")
```

**1. A plain search of a model with three components runs out of time, and misses a pair of racks.**
- Input: `model.py 3 service`, and then `search m s39`.
- Right answer: the three pairs of racks and `ended 1 complete`, at once. README.md warns that the problem is exponential, but this model has only eight outages. `search m s39 only *` asks the same question, and is answered in 0.02 s.
- Seen: `rack-0 rack-1` and `rack-0 rack-2`, and after 60 s `ended 1 timed_out finished 1`. It never sent `rack-1 rack-2`. With `seconds 400`, it took 212 s.
- If the copies can break too (`model.py 3 component`), `search m s39 size 2` times out with 75 of the 363 pairs, and takes 371 s to find them all. There are only 7,503 pairs to try.

**2. A question about 15 racks doesn't end in 400 s, though one about 12 takes 0.02 s.**
- Input: `model.py 15 component`, and then `search m s39 only rack-*`.
- Right answer: 15 pairs of racks and `ended 1 complete`, within seconds. NOTES.md says that narrowing saves the work, and README.md warns only of "dozens of components". A Python loop tries all 32,768 outages in 0.6 s.
- Seen: the 15 pairs, and then `ended 1 timed_out finished 5`, both after 60 s and with `seconds 400`. So I'm never told that there are no more. With 13 racks it completes, in 33 to 50 s.

### For the owner to decide
README.md or NOTES.md names each of these gaps, so I don't count them as bugs.
- **Should a `#` that's directly followed by a letter or a digit, after a piece's words, be refused?** A stray space gives a falsely safe answer. With `component feed`, `component pdu #1 needs feed` and `service s needs pdu`, a check with `feed` broken says `up`, and a search ends `complete` without `feed`.
- **Is it all right that one very large combination takes minutes?** A service that needs any of 9,999 components has just one, and its search took 209 s. With 4,000 it took 17 s, and with 1,000, 0.6 s.

### What I tried
All on the built server.
- Thousands of random models of up to 10 components, against trying every outage. They had checks, patterns, `broken`, `only`, `except`, `size` and `count`, and pieces named like keywords. All agreed.
- Odd text: a byte order mark, no-break spaces, bad UTF-8, control characters, odd numbers, names like paths or of 900 KB, an HTTP request, and requests and uploads that were cut short.
- Eight kills during uploads by four clients, which lost no confirmed model. A linked data folder works. A second server on one folder, and a store that was cut short, are refused.
- 400 searches started and canceled without waiting, uploads and checks during searches, and a shutdown during one. Another client's quick check took under 5 ms beside eight of the slowest checks.
- The time taken by some 70 models of pools, shards, tiers and chains of services, narrowed and not.
