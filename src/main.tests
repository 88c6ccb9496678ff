// These tests run the real main on a simulated network, disk and clock.
import random
import tasks
import server/scenarios {
  checkpoint, close, power_loss, send_sigterm, set_disk_fault, start, wait, write_bytes,
  write_bytes_until,
}
import ./scenes/harness {
  readme_shop, receive, send, shop_combinations, upload, with_model, with_saved_models, with_server,
  with_shop,
}
import ./scenes/search_report { finds, Line, Report, run_search, size_of }
import ./sketch { Sketch }

with scenarios

// ## Connections

test "a new server has no models" {
  with_server(() => { expect send("ann", "models") == "ok 0" })
}

test "a line that isn't a command closes the connection, and the lines after it aren't run" {
  with_server(() => {
    reply = write_bytes("stranger", "HELO\nmodels\n", 1s)
    expect reply.bytes() == "bye unknown_command\n"
    expect reply.is_closed()
  })
}

test "a request in the wrong form is refused with the right one, and the connection carries on" {
  with_model("shop", readme_shop, () => {
    expect send("ann", "models shop") == "error usage models"
    expect send("ann", "delete") == "error usage delete MODEL"
    expect send("ann", "cancel one") == "error usage cancel SEARCH"
    expect send("ann", "cancel 0") == "error no_such_search"
    expect send("ann", "check shop writes") == "up"
  })
}

test "a first line that looks like a web request is dropped, unless a blank line comes before it" {
  with_server(() => {
    expect upload("ann", "edge", "component HTTP/2") == "saved 1"
    for (name, request) in [("bo", "check edge HTTP/2"), ("web", "POST / HTTP/1.1\ndelete edge")] {
      reply = write_bytes(name, "{request}\n", 1s)
      expect reply.bytes().is_empty() and reply.is_closed()
    }

    expect send("cy", "\ncheck edge HTTP/2") == "up"
    expect send("ann", "check edge HTTP/2") == "up"
  })
}

test "a shutdown doesn't wait for an idle client" {
  with_server(() => {
    expect send("ann", "models") == "ok 0"
    since = checkpoint()
    send_sigterm()
    expect since.exit_codes() == [0]
    expect checkpoint().at - since.at < 1000
    expect receive("ann") == "bye shutdown"
  })
}

test "a client is dropped after 70 minutes without a request, and no sooner" {
  with_server(() => {
    for _ in 0..2 {
      expect send("ann", "models") == "ok 0"
      wait(69m)
      expect receive("ann") == ""
    }

    wait(1m)
    reply = write_bytes("ann", "", 1s)
    expect reply.bytes() == "bye idle\n" and reply.is_closed()
  })
}

test "a client that leaves a line unfinished for a minute is dropped, and the line isn't run" {
  with_server(() => {
    expect upload("ann", "shop", "component a") == "saved 1"
    expect write_bytes("ann", "delete shop", 59s).bytes().is_empty()
    reply = write_bytes("ann", "", 2s)
    expect reply.bytes() == "bye idle\n" and reply.is_closed()
    expect send("bo", "models") == "ok 1\nshop"
  })
}

// ## Models

test "clients share the models, and can replace and delete them" {
  with_server(() => {
    expect upload("ann", "shop", "component a  # old\nservice s needs a") == "saved 2"
    expect upload("ann", "mail", "component m") == "saved 1"
    expect send("bo", "models") == "ok 2\nmail\nshop"
    expect send("bo", "show shop") == "ok 2\ncomponent a  # old\nservice s needs a"

    expect upload("bo", "shop", "component b") == "saved 1"
    expect send("ann", "show shop") == "ok 1\ncomponent b"

    expect send("ann", "delete shop") == "deleted"
    expect send("bo", "delete shop") == "error no_such_model"
    expect send("bo", "show shop") == "error no_such_model"
  })
}

test "a model that's refused, too large or cut off doesn't replace the saved one" {
  with_server(() => {
    expect upload("ann", "shop", "component a") == "saved 1"
    expect upload("ann", "shop", "component a needs b") == "error bad_model line 1: b isn't defined"

    expect send("bo", "upload shop\ncomponent b") == ""
    close("bo")

    comment = "# {"x".repeat(600_000)}\n"
    expect upload("cy", "shop", "{comment}{comment}component c") == "bye too_long"
    expect send("ann", "show shop") == "ok 1\ncomponent a"
  })
}

test "a model that's refused is told just what's wrong with it" {
  with_server(() => {
    for (source, reason) in [
      ("# nothing", "it has no pieces"),
      ("component a needs a", "these need each other in a cycle: a"),
      ("component a\ncomponent a", "line 2: a is already defined"),
      ("component a\nservice s needs any of a a", "line 2: a is listed twice"),
      (
        "component a\nservice s needs 2 of a",
        "line 2: expected all, any, or a count from 1 to the number of needs",
      ),
    ] {
      expect upload("ann", "m", source) == "error bad_model {reason}"
    }
  })
}

test "an upload's last line may have spaces and tabs around its `end`, but no comment" {
  with_server(() => {
    expect send("ann", "upload e\ncomponent a\n  end\t") == "saved 1"
    reply = send("ann", "upload e\ncomponent b\nend # done\nend")
    expect reply.lines().size == 1 and reply.starts_with("error bad_model line 2: expected")
    expect send("ann", "show e") == "ok 1\ncomponent a"
  })
}

test "no model can have an overlong name" {
  with_server(() => {
    name = "x".repeat(10_000)
    expect upload("ann", name, "component a").starts_with("error bad_model a name is")
    expect send("ann", "show {name}") == "error no_such_model"
    expect send("ann", "delete {name}") == "error no_such_model"
  })
}

test "an upload with a space in its name is refused, and its lines aren't taken for requests" {
  with_server(() => {
    expect send("ann", "upload my shop\ncomponent a\nend\nmodels")
      == "error bad_model a name is up to 64 letters, digits and characters from -_.:/\nok 0"
  })
}

table Word  | text: Str {
  name      | "shop"
  bad_name  | "a,b"
  component | "component"
  comment   | "#"
  delete    | "delete"
  upload    | "upload"
}

fn line_of(words: [Word]) -> Text { words.map(word => copy word.text).join(" ") }

test "whatever an upload's lines say, it gets one reply, and none of them is run as a request" (
  header: List<Word>,
  body: List<List<Word>>,
) {
  with_server(() => {
    expect upload("ann", "shop", "component a") == "saved 1"
    reply = upload("ann", line_of(header), body.map(words => line_of(words)).join("\n"))
    expect reply.lines().size == 1 and reply.words().first() is some("saved" | "error")
    expect send("ann", "show shop").starts_with("ok ")
  })
}

test "an upload that doesn't fit on the disk is refused" {
  with_server(() => {
    expect upload("ann", "shop", "component a") == "saved 1"
    set_disk_fault(:full)
    expect upload("ann", "mail", "component b") == "error not_saved"
    expect send("ann", "models") == "ok 1\nshop"
    set_disk_fault(:ok)
  })
}

// A simulation may stop the server, whose goodbye isn't part of a reply.
fn before_shutdown(received: Str) -> Text { received.trim_suffix("bye shutdown").trim_end() }

test "whatever fails, an upload is saved whole or not at all, and a confirmed one is kept" {
  with_server(() => {
    expect upload("ann", "shop", "component a") == "saved 1"
    reply = before_shutdown(simulate(() => upload("ann", "shop", "component b\ncomponent c")))
    power_loss()
    start([])

    shown = send("bo", "show shop")
    was_saved = shown == "ok 2\ncomponent b\ncomponent c" and reply != "error not_saved"
    was_dropped = shown == "ok 1\ncomponent a" and reply != "saved 2"
    expect was_saved or was_dropped
  })
}

test "whatever fails, a confirmed delete is kept, and takes no other model with it" {
  with_server(() => {
    for name in ["mail", "shop"] { expect upload("ann", name, "component a") == "saved 1" }
    reply = before_shutdown(simulate(() => send("ann", "delete shop")))
    power_loss()
    start([])

    listed = send("bo", "models")
    was_deleted = listed == "ok 1\nmail" and reply is "deleted" | "error maybe_saved" | ""
    was_kept =
      listed == "ok 2\nmail\nshop" and reply is "error not_saved" | "error maybe_saved" | ""
    expect was_deleted or was_kept
  })
}

test "a delete that's under way at a shutdown is confirmed before the goodbye, and kept" {
  with_server(() => {
    expect upload("ann", "shop", "component a") == "saved 1"
    set_disk_fault(:slow(1s))
    expect write_bytes("ann", "delete shop\n", 100ms).bytes().is_empty()
    send_sigterm()
    expect receive("ann") == "deleted\nbye shutdown"
    set_disk_fault(:ok)
    start([])
    expect send("bo", "models") == "ok 0"
  })
}

test "a change isn't confirmed until a slow disk has it" {
  (request, reply, listed) = each(
    ("delete shop", "deleted", "ok 0"),
    ("upload mail\ncomponent b\nend", "saved 1", "ok 2\nmail\nshop"),
  )
  with_server(() => {
    expect upload("ann", "shop", "component a") == "saved 1"
    set_disk_fault(:slow(2s))
    expect send("ann", request) == reply
    power_loss()
    set_disk_fault(:ok)
    start([])
    expect send("bo", "models") == listed
  })
}

test "when clients delete a model at once, just one of them succeeds" {
  with_server(() => {
    expect upload("ann", "shop", "component a") == "saved 1"
    replies = simulate(only: [], () => tasks.map_index(3, i => send("client-{i}", "delete shop")))
    expect replies.sorted() == ["deleted", "error no_such_model", "error no_such_model"]
  })
}

// ## Models that would be misread

fn powered_by(pdu: Str) -> Text {
  "component feed\ncomponent {pdu} needs feed\nservice web needs {pdu}"
}

const commented =
  "#top\ncomponent a #1 needs b\ncomponent b\t# rack#2, caf\u{e9}\nservice s needs any of a b"

fn hash_refusal(line: Int) -> Text {
  "error bad_model line {line}: a comment needs a space before its #"
}

test "a model with a # in a name is refused, and changes nothing" {
  with_server(() => {
    expect upload("ann", "p", powered_by("pdu#1")) == hash_refusal(2)
    expect send("ann", "show p") == "error no_such_model"

    expect upload("ann", "p", powered_by("pdu-1")) == "saved 3"
    expect send("ann", "check p web feed") == "down feed"
    report = run_search("ann", "p web")
    expect report.id == 1 and report.combinations() == ["feed", "pdu-1"]
    expect upload("ann", "p", powered_by("pdu#1")) == hash_refusal(2)
    expect send("ann", "check p web feed") == "down feed"
  })
}

test "a # begins a comment only at the start of a line, or after a space or a tab" {
  with_server(() => {
    expect send("ann", "upload c\r\n{commented.replace("\n", "\r\n")}\r\nend\r") == "saved 3"
    expect send("ann", "check c s b") == "up"
    expect send("ann", "check c s a b") == "down a b"
    expect upload("ann", "d", "# note\n\ncomponent a# spare") == hash_refusal(3)
  })
}

test "a saved model with a # in a name is kept, but gets no answers until it's mended" {
  with_saved_models([("p", powered_by("pdu#1")), ("c", commented)], () => {
    expect send("ann", "models") == "ok 2\nc\np"
    expect send("ann", "check p web feed") == hash_refusal(2)
    expect send("ann", "search p web") == hash_refusal(2)
    expect send("ann", "show p") == "ok 3\n{powered_by("pdu#1")}"
    expect send("ann", "check c s a b") == "down a b"

    expect upload("ann", "p", powered_by("pdu-1")) == "saved 3"
    report = run_search("ann", "p web")
    expect report.id == 1 and report.combinations() == ["feed", "pdu-1"]
  })
}

fn forged_ending(line_break: Str) -> Text { "component a # x{line_break}ended 1 complete" }

fn control_refusal(line: Int) -> Text { "error bad_model line {line}: it has a control character" }

test "a model with a control character is refused, and changes nothing" {
  with_server(() => {
    expect upload("ann", "p", powered_by("pdu-1")) == "saved 3"
    expect upload("ann", "c", commented) == "saved 3"
    for control in ["\r", "\u{0}", "\u{1b}", "\u{85}", "\u{2028}"] {
      expect upload("ann", "d", forged_ending(control)) == control_refusal(1)
    }

    expect upload("ann", "d", "component\u{c}a") == control_refusal(1)
    expect send("ann", "models") == "ok 2\nc\np"

    // Only one CR belongs to a line's ending, and a line that looks blank is still a line.
    expect upload("ann", "c", "component a\r\r") == control_refusal(1)
    expect upload("ann", "c", "# note\n\n\u{b}\ncomponent a\u{b}") == control_refusal(3)
    expect send("ann", "show c") == "ok 4\n{commented}"
  })
}

test "a saved model with a control character is shown with a space for it, and gets no answers" {
  models: List<(Str, Text)> = [
    ("p", powered_by("pdu#1")),
    ("q", forged_ending("\r")),
    ("c", commented),
  ]
  with_saved_models(models, () => {
    expect send("ann", "models") == "ok 3\nc\np\nq"
    expect send("ann", "show q") == "ok 1\ncomponent a # x ended 1 complete"
    expect send("ann", "check q a") == control_refusal(1)
    expect send("ann", "search q a") == control_refusal(1)
    expect send("ann", "delete q") == "deleted"
    expect send("ann", "models") == "ok 2\nc\np"
  })
}

// Characters from in and around each range of control characters.
type Nearby = Int where 0x2026 <= it <= 0x202b
type Glyph = latin1(u8) | punctuation(Nearby) | carriage_return | next_line

test "whatever a saved model's comments hold, it's shown safely, and refused just as its upload is" (
  glyphs: List<Glyph>,
) {
  var source = "component a #", shown = copy source, line = 1, refusal: Text? = none
  for glyph in glyphs {
    code = match glyph {
      :latin1(byte) => Int(byte)
      :punctuation(nearby) => nearby
      :carriage_return => 13
      :next_line => 10
    }

    text: Text = if code == 10 {
      "\n#"
    } else {
      "{Char.of(u32(code)) else panic("not a surrogate")}"
    }

    is_control = (code < 32 and code is not 9 | 10) or code is 127..=159 | 0x2028 | 0x2029
    source.add(text)
    shown.add(if is_control { " " } else { text })
    if code == 10 { line += 1 }
    if is_control and refusal is none { refusal = control_refusal(line) }
  }

  with_saved_models([("m", source)], () => {
    expect write_bytes("ann", "show m\n", 1s).bytes() == "ok {line}\n{shown}\n"
    expect send("ann", "check m a") == (refusal else "up")
    expect send("ann", "search m a").lines()[0] == (refusal else "started 1")
    expect send("ann", "upload m\r\n{source.replace("\n", "\r\n")}\r\nend")
      == (refusal else "saved 1")
  })
}

// ## Questions

test "a check says whether a service is down, and which single repairs would bring it back" {
  with_shop(() => {
    expect send("ann", "check shop writes") == "up"
    expect send("ann", "check shop reads rack-1 feed-a") == "up"
    expect send("ann", "check shop writes rack-1 feed-a") == "down rack-1"
    expect send("ann", "check shop reads rack-1 db-3") == "down db-3 rack-1"
    expect send("ann", "check shop writes db-1 db-2 db-3") == "down"
    expect send("ann", "check shop writes db-1 db-1") == "up"
    expect send("ann", "check shop rack-1 rack-1") == "down rack-1"
  })
}

test "a check refuses a name that it can't use, and doesn't answer without it" {
  with_shop(() => {
    expect send("ann", "check mail writes") == "error no_such_model"
    expect send("ann", "check shop write") == "error no_such_piece write"
    expect send("ann", "check shop writes rack1") == "error no_such_piece rack1"
    expect send("ann", "check shop writes reads") == "error not_a_component reads"
    expect send("ann", "check shop") == "error usage check MODEL SERVICE [COMPONENT...]"
  })
}

test "a comma doesn't separate the items of a check" {
  with_model("shop", readme_shop, () => {
    expect send("ann", "check shop writes db-1,db-2") == "error no_such_piece db-1,db-2"
    expect send("ann", "check shop writes db-1 db-2") == "down db-1 db-2"
  })
}

test "a check takes patterns among its components, and its reply names components" {
  with_shop(() => {
    expect send("ann", "check shop writes feed-* feed-a") == "down feed-a feed-b"
    expect send("ann", "check shop writes db-1* *k-2") == "down db-1 rack-2"
    expect send("ann", "check shop writes db-*") == "down"
    expect send("ann", "check shop writes *-3") == "up"
  })
}

test "a pattern has to match a component, and a model or a service is never a pattern" {
  with_shop(() => {
    expect send("ann", "check shop writes * writ*") == "error no_such_piece writ*"
    expect send("ann", "check shop writes Rack-*") == "error no_such_piece Rack-*"
    expect send("ann", "check shop db-* db-1") == "error no_such_piece db-*"
    expect send("ann", "check sho* writes") == "error no_such_model"
  })
}

test "a check may have any number of names, but only 100 patterns, of up to 64 characters each" {
  usage = "error usage check MODEL SERVICE [COMPONENT...]"
  with_shop(() => {
    expect send("ann", "check shop writes {"*-3 ".repeat(100)}{"db-3 ".repeat(500)}") == "up"
    expect send("ann", "check shop writes {"*-3 ".repeat(101)}") == usage
    expect send("ann", "check shop writes {"*".repeat(63)}3") == "up"
    expect send("ann", "check shop writes {"*".repeat(64)}3") == usage
    for item in ["{"\u{e9}".repeat(63)}*", "x".repeat(65)] {
      expect send("ann", "check shop writes {item}") == "error no_such_piece {item}"
    }
  })
}

test "a check of any piece, with names in any order or repeated, gets the plain account's reply" (
  seed: u64,
) {
  plain = Sketch(seed)
  components = plain.outages().last() else panic("there's always an outage")
  with_server(() => {
    var rng = random.new(seed)
    expect upload("ann", "random", plain.source()) == "saved {plain.parts.size}"
    for service in 0..plain.parts.size {
      var broken = List<Int>()
      for _ in 0..rng.below(8) { broken.push(components[rng.below(components.size)]) }
      if rng.below(4) == 0 { broken.push(rng.below(plain.parts.size + 2)) }
      rng.shuffle(edit broken)

      request = "check random p{service} {broken.map(i => "p{i}").join(" ")}"
      expect send("ann", request) == plain.reply(service, broken)
    }
  })
}

// ## Searches

test "a search streams each size in turn, and shows which copies share a rack" {
  with_shop(() => {
    report = run_search("ann", "shop writes")
    expect report.id == 1 and report.lines[..3] == [:started, :found("rack-1"), :finished(1)]
    expect report.combinations() == shop_combinations
  })
}

test "a search stops at the size that was asked for" {
  with_shop(() => {
    expect send("ann", "search shop writes size 1")
      == "started 1\nfound 1 rack-1\nfinished 1 1\nended 1 size_limit finished 1"
    expect send("ann", "search shop reads size 1")
      == "started 2\nfinished 2 1\nended 2 size_limit finished 1"
    expect send("ann", "search shop deletes") == "error no_such_piece deletes"
  })
}

test "a size or a time may be given twice, and then the last counts, but each has to be valid" {
  with_model("shop", readme_shop, () => {
    expect finds("ann", "shop writes size 2 seconds 1 size 1 seconds 5", "size_limit finished 1")
      == ["rack-1"]
    expect send("ann", "search shop writes size 0 size 1") == search_usage
    expect send("ann", "search shop writes seconds 3601 seconds 5") == search_usage
  })
}

test "a search that skips past the size that was asked for still stops there" {
  with_server(() => {
    source = "component a\ncomponent b\ncomponent c\ncomponent d\nservice s needs any of a b c d"
    expect upload("ann", "four", source) == "saved 5"
    expect send("ann", "search four s size 2")
      == "started 1\nfinished 1 2\nended 1 size_limit finished 2"
  })
}

test "the stream of a random model has just the plain account's combinations" {
  with_server(() => {
    for id in 1..=100 {
      plain = Sketch(u64(id))
      expect upload("ann", "random", plain.source()) == "saved {plain.parts.size}"
      report = run_search("ann", "random {plain.service()}")
      expect report.id == id
      report.expect_agrees_with(plain.combinations())
    }
  })
}

// ## Narrowed searches

test "a search with broken components finds the further failures, and counts only those" {
  with_shop(() => {
    expect finds("ann", "shop writes broken rack-2") == ["db-1", "db-2", "rack-1", "feed-a feed-b"]
    expect finds("ann", "shop writes broken feed-a,db-3,feed-a")
      == ["db-1", "db-2", "feed-b", "rack-1"]

    report = run_search("ann", "shop writes broken rack-2 size 1", "size_limit finished 1")
    expect report.id == 3 and report.combinations() == ["db-1", "db-2", "rack-1"]
  })
}

test "a component that may not break is in no combination, but still goes down with its needs" {
  with_shop(() => {
    for request in ["writes only rack-*,feed-*", "writes except db-*", "db-1 except db-1"] {
      expect finds("ann", "shop {request}") == ["rack-1", "feed-a feed-b"]
    }

    expect finds("ann", "shop writes except rack-*")
      == ["db-1 db-2", "db-1 db-3", "db-2 db-3", "feed-a feed-b"]
  })
}

test "broken wins over except, which wins over only, and none of them outlasts its search" {
  with_shop(() => {
    expect finds("ann", "shop writes except rack-*,feed-b only *-1,feed-* broken rack-2")
      == ["db-1"]
    expect finds("ann", "shop writes only db-3").is_empty()
    expect finds("ann", "shop writes except *").is_empty()
    expect finds("ann", "shop writes") == shop_combinations
  })
}

const search_usage: Text = "error usage search MODEL SERVICE [seconds N] [size N] [count N] "
  + "[broken LIST] [only LIST] [except LIST]"

test "a search with a slip in any item is refused, and takes no id" {
  with_shop(() => {
    for (options, refusal) in [
      ("broken rack-1", "error already_down"),
      ("only writes", "error not_a_component writes"),
      ("only rack-*,writ*", "error no_such_piece writ*"),
      ("only db-1 except Rack-*", "error no_such_piece Rack-*"),
      ("broken rack", "error no_such_piece rack"),
      ("except * only db-4", "error no_such_piece db-4"),
      ("only", search_usage),
      ("only db-1,", search_usage),
      ("only db-1,,db-2", search_usage),
      ("except ,db-1", search_usage),
      ("broken db-1 broken db-3", search_usage),
      ("only db-1 size 1 only db-1", search_usage),
      ("except db-1 except db-3", search_usage),
    ] {
      expect send("bo", "search shop writes {options}") == refusal
    }

    expect send("bo", "search shop db-1 broken db-1") == "error already_down"
    expect run_search("bo", "shop writes").id == 1
  })
}

test "a search may have any number of names, but only 100 patterns in all its lists together" {
  lists =
    "broken {"*-3,".repeat(40)}db-3 only {"db-*,db-1,".repeat(40)}db-1 except {"*-2,".repeat(19)}"
  with_shop(() => {
    expect finds("ann", "shop writes {lists}{"*".repeat(63)}2") == ["db-1"]
    expect send("ann", "search shop writes {lists}{"*".repeat(64)}2") == search_usage
    expect send("ann", "search shop writes {lists}*-2,*-2") == search_usage
  })
}

test "a piece may have the name of an option" {
  with_server(() => {
    source = "component only\ncomponent size\nservice broken needs any of only size"
    expect upload("ann", "odd", source) == "saved 3"
    expect finds("ann", "odd broken broken size only only") == ["only"]
  })
}

const hosts: List<Text> = List.filled_by(300, i => "host-{i + 1}")

// Each of three racks holds a hundred hosts, and the service needs half of them all.
fn pool() -> Text {
  var source = "service web needs 150 of {hosts.join(" ")}"
  for rack in 1..=3 { source.add("\ncomponent rack-{rack}") }
  for i, host in hosts { source.add("\ncomponent {host} needs rack-{i / 100 + 1}") }
  source
}

test "a question about three racks is answered, though the full search would never end" {
  with_server(() => {
    expect upload("ann", "pool", pool()) == "saved 304"
    expect finds("ann", "pool web only rack-* seconds 5")
      == ["rack-1 rack-2", "rack-1 rack-3", "rack-2 rack-3"]
    expect finds("ann", "pool web except host-* seconds 5 broken {hosts[..51].join(",")}")
      == ["rack-2", "rack-3"]
  })
}

test "however searches race with an upload, each matches its own items in the version it searches" {
  with_server(() => {
    expect upload("ann", "m", "component a1\ncomponent b1\nservice s needs any of a1 b1")
      == "saved 3"
    replacement = "component b2\ncomponent a2\ncomponent a3\nservice s needs 2 of b2 a2 a3"
    (saved, after_b, without_b) = simulate(
      only: [],
      () => tasks.all(
        () => upload("ann", "m", replacement),
        () => finds("bo", "m s broken b* only a*"),
        () => finds("cy", "m s except b*"),
      ),
    )
    expect saved == "saved 4"
    expect after_b == ["a1"] or after_b == ["a2", "a3"]
    expect without_b.is_empty() or without_b == ["a2 a3"]
  })
}

test "a search of a random model, with options in any order, finds the plain account's combinations" (
  seed: u64,
) {
  plain = Sketch(seed)
  with_server(() => {
    expect upload("ann", "random", plain.source()) == "saved {plain.parts.size}"
    for offset in 1..=5 {
      scope = plain.scope(seed +% u64(offset))
      var options = scope.options(), rng = random.new(seed)
      rng.shuffle(edit options)

      request = "random {plain.service()} {options.join(" ")}"
      if plain.further_combinations(scope) is some(expected) {
        run_search("ann", request).expect_agrees_with(expected)
      } else {
        expect send("ann", "search {request}") == "error already_down"
      }
    }
  })
}

// ## Searches with a count

test "a search ends when it comes to one more combination than its count" {
  with_shop(() => {
    expect send("bo", "search shop writes count 1")
      == "started 1\nfound 1 rack-1\nfinished 1 1\nended 1 count_limit finished 1"
    expect send("bo", "cancel 1") == "error no_such_search"
  })
}

test "a search with no more combinations than its count is complete" {
  with_shop(() => {
    for options in ["count 7", "count 1000000000", "count 1 count 7"] {
      expect finds("ann", "shop writes {options}") == shop_combinations
    }

    expect finds("ann", "shop writes except * count 1").is_empty()
  })
}

test "a size isn't finished if its last combination is held back" {
  with_shop(() => {
    expect finds("ann", "shop writes count 6", "count_limit finished 1").size == 6
    expect finds("ann", "shop writes count 2 broken rack-2", "count_limit finished 0").size == 2
  })
}

test "a count goes with the other options, and only what they allow is counted" {
  with_shop(() => {
    expect finds("ann", "shop writes count 3 broken rack-2", "count_limit finished 1")
      == ["db-1", "db-2", "rack-1"]
    expect finds("ann", "shop writes count 4 broken rack-2")
      == ["db-1", "db-2", "rack-1", "feed-a feed-b"]
    expect finds("ann", "shop writes count 1 size 1", "size_limit finished 1") == ["rack-1"]
    expect finds("ann", "shop writes size 2 count 1", "count_limit finished 1") == ["rack-1"]
    expect finds("ann", "shop writes count 7 seconds 5 count 1", "count_limit finished 1")
      == ["rack-1"]
  })
}

test "a search with a bad count is refused, and takes no id" {
  with_shop(() => {
    for count in ["", "0", "-1", "two", "1.5", "1000000001", "0 count 1"] {
      expect send("bo", "search shop writes count {count}") == search_usage
    }

    expect send("bo", "search shop writes count 1 broken rack-1") == "error already_down"
    report = run_search("bo", "shop writes")
    expect report.id == 1 and report.combinations() == shop_combinations
  })
}

test "a piece may be named count" {
  with_server(() => {
    expect upload("ann", "tally", "component count") == "saved 1"
    expect finds("ann", "tally count only count count 1") == ["count"]
  })
}

test "a search that ends at its count tells of the sizes that it skipped, and gives up its place" {
  with_server(() => {
    expect upload("ann", "pool", pool()) == "saved 304"
    for _ in 1..=9 {
      expect finds("ann", "pool web count 3 seconds 10", "count_limit finished 51")
        == ["rack-1 rack-2", "rack-1 rack-3", "rack-2 rack-3"]
    }
  })
}

// What a search should send with a count, given what it sends without one.
fn cut_at_count(count: Int, uncounted: Report) -> List<Line> {
  var found = 0, finished_size = 0
  for at, line in uncounted.lines {
    if line is :finished(size) { finished_size = size }
    if line is :found(_) { found += 1 }
    if found > count {
      return uncounted.lines[..at] + [:ended("count_limit finished {finished_size}")]
    }
  }

  uncounted.lines
}

test "with any count, a search sends what it would without one, up to the combination too many" (
  seed: u64,
  is_narrowed: Bool,
  has_size: Bool,
) {
  plain = Sketch(seed)
  var options: List<Text> = if is_narrowed { plain.scope(seed +% 1).options() } else { [] }
  if has_size { options.push("size {1 + seed % 3}") }

  with_server(() => {
    expect upload("ann", "random", plain.source()) == "saved {plain.parts.size}"
    request = "search random {plain.service()} {options.join(" ")}"
    uncounted = Report(1, send("ann", request))
    for count in 1..=uncounted.found.size + 1 {
      expect Report(count, send("bo", "{request} count {count}")).lines
        == cut_at_count(count, uncounted)
    }
  })
}

test "searches that run at once each have their own count" {
  counts = [3, 7, 1, 6]
  with_shop(() => {
    uncounted = run_search("ann", "shop writes")
    requests =
      counts.map(count => "search shop writes count {count}\n").join("") + "search shop writes"
    streams = simulate(only: [], () => tasks.map(["bo", "cy"], name => send(name, requests)))
    for stream in streams {
      for at, count in counts {
        expect Report(at + 1, stream).lines == cut_at_count(count, uncounted)
      }

      expect Report(counts.size + 1, stream).lines == uncounted.lines
    }
  })
}

// ## Interrupted searches

const layer_count = 6

// Layer n needs any of n copies, each of which needs all of its own three parts. The service needs
// every layer, so it has 3^n combinations of size n. Work takes no time in these tests, so the
// parts have long names, to make a search wait for a client that isn't reading.
fn layers() -> Text {
  var source =
    "service s needs all of {List.filled_by(layer_count, i => "layer-{i + 1}").join(" ")}"
  for layer in 1..=layer_count {
    copies = List.filled_by(layer, i => "copy-{layer}-{i}")
    source.add("\nservice layer-{layer} needs any of {copies.join(" ")}")
    for name in copies {
      parts = List.filled_by(3, i => "{name}-part-{i}".pad_end(64, '_'))
      source.add("\nservice {name} needs all of {parts.join(" ")}")
      for part in parts { source.add("\ncomponent {part}") }
    }
  }

  source
}

// Starts a search, and leaves it waiting for the client partway through the last size.
fn start_stalled_search(connection: Str, limits: Str = "") {
  expect upload(connection, "layers", layers()) == "saved 91"
  expect write_bytes(connection, "search layers s {limits}\n", 0s).bytes().is_empty()
  wait(1s)
}

// Checks that the client got every combination of the layers up to a size.
fn expect_layers_up_to(finished_size: Size, stream: Str) {
  found = Report(1, stream).found
  for size in 1..=finished_size {
    expect found.count(members => size_of(members) == size) == 3.pow(size)
  }
}

test "a search waits for a slow client, which loses nothing" {
  with_server(() => {
    start_stalled_search("ann")
    wait(30s)
    stream = receive("ann")
    expect stream.ends_with("\nended 1 complete")
    expect_layers_up_to(layer_count, stream)
  })
}

test "a search that runs out of time says which sizes it finished" {
  with_server(() => {
    start_stalled_search("ann", "seconds 5")
    wait(5s)
    stream = receive("ann")
    expect stream.ends_with("\nended 1 timed_out finished 5")
    expect_layers_up_to(5, stream)
  })
}

test "a canceled search says which sizes it finished, and only its own client can cancel it" {
  with_server(() => {
    start_stalled_search("ann")
    expect send("bo", "cancel 1") == "error no_such_search"

    stream = send("ann", "cancel 1")
    expect stream.contains("\ncanceling 1\n")
    expect stream.ends_with("\nended 1 canceled finished 5")
    expect_layers_up_to(5, stream)
    expect send("ann", "cancel 1") == "error no_such_search"
  })
}

test "a search says which sizes it finished before a shutdown closes its connection" {
  with_server(() => {
    start_stalled_search("ann")
    (_, stream) = tasks.all(send_sigterm, () => {
      wait(100ms)
      receive("ann")
    })

    expect stream.ends_with("\nended 1 closing finished 5\nbye shutdown")
    expect_layers_up_to(5, stream)
  })
}

test "a search says which sizes it finished, though a shutdown has to interrupt a request" {
  with_server(() => {
    expect upload("ann", "layers", layers()) == "saved 91"
    set_disk_fault(:slow(4s))
    requests = "search layers s\ndelete layers\n"
    (stream, _) = tasks.all(
      () => write_bytes_until("ann", requests, 20s, reply => reply.is_closed()).bytes(),
      () => {
        wait(100ms)
        send_sigterm()
      },
    )

    // Nothing is sent during the delete, so the search pauses partway through size 5.
    expect stream.ends_with("\nended 1 closing finished 4\nbye shutdown\n")
    expect_layers_up_to(4, stream.utf8_lossy())
  })
}

test "a client that never reads holds up a shutdown for less than nine seconds" {
  with_server(() => {
    start_stalled_search("ann")
    since = checkpoint()
    send_sigterm()
    expect since.exit_codes() == [0]
    expect checkpoint().at - since.at < 9000
  })
}

test "a search says which sizes it finished before a bad line closes its connection" {
  with_server(() => {
    start_stalled_search("ann")
    expect send("ann", "quit").ends_with("\nended 1 closing finished 5\nbye unknown_command")
  })
}

test "questions are answered during a search, which keeps its model though that's replaced" {
  with_server(() => {
    start_stalled_search("ann")
    expect send("bo", "check layers s") == "up"
    expect upload("bo", "layers", "component s") == "saved 1"

    stream = send("ann", "check layers s s")
    expect stream.contains("\ndown s\nfound 1 ")
    expect stream.ends_with("\nended 1 complete")
    expect_layers_up_to(layer_count, stream)
  })
}

test "a flood that isn't being read holds up no other connection, and can still be canceled" {
  with_server(() => {
    expect upload("ann", "pool", pool()) == "saved 304"
    expect write_bytes("ann", "search pool web\n", 0s).bytes().is_empty()
    wait(2s)
    expect write_bytes("bo", "check pool web rack-1\n", 1s).bytes() == "up\n"

    lines = send("ann", "cancel 1").lines()
    expect lines.has("canceling 1") and lines.last() == "ended 1 canceled finished 51"
  })
}

test "however searches and cancels race, each search ends once and claims only what it sent" {
  with_shop(() => {
    requests = "search shop writes\nsearch shop writes\ncheck shop writes\ncancel 1"
    streams = simulate(only: [], () => tasks.map(["ann", "bo"], name => send(name, requests)))
    for stream in streams {
      expect stream.lines().has("up") and stream.lines().has("ended 2 complete")
      for id in [1, 2] {
        report = Report(id, stream)
        was_cut = report.ending == "canceled finished 0" and report.found.is_empty()
        expect was_cut
          or (report.ending == "complete" and report.combinations() == shop_combinations)
      }
    }
  })
}
