// Uploading, showing and deleting models, even when the disk or the power fails.
import tasks
import server/scenarios { close, power_loss, send_sigterm, set_disk_fault, start, write_bytes }
import ./harness { receive, send, upload, with_saved_models, with_server }
import ./search_report { run_search }

with scenarios

test "clients share the models, and can replace and delete them" {
  with_server(() => {
    expect upload("ann", "shop", "component a  # old\nservice s needs a") == "saved 2"
    expect upload("ann", "mail", "component m") == "saved 1"
    expect send("bo", "models") == "ok 2\nmail\nshop"
    expect send("bo", "show shop") == "ok 2\ncomponent a  # old\nservice s needs a"

    expect upload("bo", "shop", "component b") == "saved 1"
    expect send("ann", "show shop") == "ok 1\ncomponent b"

    expect send("ann", "delete shop") == "deleted"
    expect send("bo", "delete shop") == "error no_such_model"
    expect send("bo", "show shop") == "error no_such_model"
  })
}

test "a model that's refused, too large or cut off doesn't replace the saved one" {
  with_server(() => {
    expect upload("ann", "shop", "component a") == "saved 1"
    expect upload("ann", "shop", "component a needs b") == "error bad_model line 1: b isn't defined"

    expect send("bo", "upload shop\ncomponent b") == ""
    close("bo")

    comment = "# {"x".repeat(600_000)}\n"
    expect upload("cy", "shop", "{comment}{comment}component c") == "bye too_long"
    expect send("ann", "show shop") == "ok 1\ncomponent a"
  })
}

test "a model that's refused is told just what's wrong with it" {
  with_server(() => {
    for (source, reason) in [
      ("# nothing", "it has no pieces"),
      ("component a needs a", "these need each other in a cycle: a"),
      ("component a\ncomponent a", "line 2: a is already defined"),
      ("component a\nservice s needs any of a a", "line 2: a is listed twice"),
      (
        "component a\nservice s needs 2 of a",
        "line 2: expected all, any, or a count from 1 to the number of needs",
      ),
    ] {
      expect upload("ann", "m", source) == "error bad_model {reason}"
    }
  })
}

test "an upload's last line may have spaces and tabs around its `end`, but no comment" {
  with_server(() => {
    expect send("ann", "upload e\ncomponent a\n  end\t") == "saved 1"
    reply = send("ann", "upload e\ncomponent b\nend # done\nend")
    expect reply.lines().size == 1 and reply.starts_with("error bad_model line 2: expected")
    expect send("ann", "show e") == "ok 1\ncomponent a"
  })
}

test "no model can have an overlong name" {
  with_server(() => {
    name = "x".repeat(10_000)
    expect upload("ann", name, "component a").starts_with("error bad_model a name is")
    expect send("ann", "show {name}") == "error no_such_model"
    expect send("ann", "delete {name}") == "error no_such_model"
  })
}

test "an upload with a space in its name is refused, and its lines aren't taken for requests" {
  with_server(() => {
    expect send("ann", "upload my shop\ncomponent a\nend\nmodels")
      == "error bad_model a name is up to 64 letters, digits and characters from -_.:/\nok 0"
  })
}

table Word  | text: Str {
  name      | "shop"
  bad_name  | "a,b"
  component | "component"
  comment   | "#"
  delete    | "delete"
  upload    | "upload"
}

fn line_of(words: [Word]) -> Text { words.map(word => copy word.text).join(" ") }

test "whatever an upload's lines say, it gets one reply, and none of them is run as a request" (
  header: List<Word>,
  body: List<List<Word>>,
) {
  with_server(() => {
    expect upload("ann", "shop", "component a") == "saved 1"
    reply = upload("ann", line_of(header), body.map(words => line_of(words)).join("\n"))
    expect reply.lines().size == 1 and reply.words().first() is some("saved" | "error")
    expect send("ann", "show shop").starts_with("ok ")
  })
}

test "an upload that doesn't fit on the disk is refused" {
  with_server(() => {
    expect upload("ann", "shop", "component a") == "saved 1"
    set_disk_fault(:full)
    expect upload("ann", "mail", "component b") == "error not_saved"
    expect send("ann", "models") == "ok 1\nshop"
    set_disk_fault(:ok)
  })
}

// A simulation may stop the server, whose goodbye isn't part of a reply.
fn before_shutdown(received: Str) -> Text { received.trim_suffix("bye shutdown").trim_end() }

test "whatever fails, an upload is saved whole or not at all, and a confirmed one is kept" {
  with_server(() => {
    expect upload("ann", "shop", "component a") == "saved 1"
    reply = before_shutdown(simulate(() => upload("ann", "shop", "component b\ncomponent c")))
    power_loss()
    start([])

    shown = send("bo", "show shop")
    was_saved = shown == "ok 2\ncomponent b\ncomponent c" and reply != "error not_saved"
    was_dropped = shown == "ok 1\ncomponent a" and reply != "saved 2"
    expect was_saved or was_dropped
  })
}

test "whatever fails, a confirmed delete is kept, and takes no other model with it" {
  with_server(() => {
    for name in ["mail", "shop"] { expect upload("ann", name, "component a") == "saved 1" }
    reply = before_shutdown(simulate(() => send("ann", "delete shop")))
    power_loss()
    start([])

    listed = send("bo", "models")
    was_deleted = listed == "ok 1\nmail" and reply is "deleted" | "error maybe_saved" | ""
    was_kept =
      listed == "ok 2\nmail\nshop" and reply is "error not_saved" | "error maybe_saved" | ""
    expect was_deleted or was_kept
  })
}

test "a delete that's under way at a shutdown is confirmed before the goodbye, and kept" {
  with_server(() => {
    expect upload("ann", "shop", "component a") == "saved 1"
    set_disk_fault(:slow(1s))
    expect write_bytes("ann", "delete shop\n", 100ms).bytes().is_empty()
    send_sigterm()
    expect receive("ann") == "deleted\nbye shutdown"
    set_disk_fault(:ok)
    start([])
    expect send("bo", "models") == "ok 0"
  })
}

test "a change isn't confirmed until a slow disk has it" {
  (request, reply, listed) = each(
    ("delete shop", "deleted", "ok 0"),
    ("upload mail\ncomponent b\nend", "saved 1", "ok 2\nmail\nshop"),
  )
  with_server(() => {
    expect upload("ann", "shop", "component a") == "saved 1"
    set_disk_fault(:slow(2s))
    expect send("ann", request) == reply
    power_loss()
    set_disk_fault(:ok)
    start([])
    expect send("bo", "models") == listed
  })
}

test "when clients delete a model at once, just one of them succeeds" {
  with_server(() => {
    expect upload("ann", "shop", "component a") == "saved 1"
    replies = simulate(only: [], () => tasks.map_index(3, i => send("client-{i}", "delete shop")))
    expect replies.sorted() == ["deleted", "error no_such_model", "error no_such_model"]
  })
}

// ## Models that would be misread

fn powered_by(pdu: Str) -> Text {
  "component feed\ncomponent {pdu} needs feed\nservice web needs {pdu}"
}

const commented =
  "#top\ncomponent a #1 needs b\ncomponent b\t# rack#2, caf\u{e9}\nservice s needs any of a b"

fn hash_refusal(line: Int) -> Text {
  "error bad_model line {line}: a comment needs a space before its #"
}

test "a model with a # in a name is refused, and changes nothing" {
  with_server(() => {
    expect upload("ann", "p", powered_by("pdu#1")) == hash_refusal(2)
    expect send("ann", "show p") == "error no_such_model"

    expect upload("ann", "p", powered_by("pdu-1")) == "saved 3"
    expect send("ann", "check p web feed") == "down feed"
    report = run_search("ann", "p web")
    expect report.id == 1 and report.combinations() == ["feed", "pdu-1"]
    expect upload("ann", "p", powered_by("pdu#1")) == hash_refusal(2)
    expect send("ann", "check p web feed") == "down feed"
  })
}

test "a # begins a comment only at the start of a line, or after a space or a tab" {
  with_server(() => {
    expect send("ann", "upload c\r\n{commented.replace("\n", "\r\n")}\r\nend\r") == "saved 3"
    expect send("ann", "check c s b") == "up"
    expect send("ann", "check c s a b") == "down a b"
    expect upload("ann", "d", "# note\n\ncomponent a# spare") == hash_refusal(3)
  })
}

test "a saved model with a # in a name is kept, but gets no answers until it's mended" {
  with_saved_models([("p", powered_by("pdu#1")), ("c", commented)], () => {
    expect send("ann", "models") == "ok 2\nc\np"
    expect send("ann", "check p web feed") == hash_refusal(2)
    expect send("ann", "search p web") == hash_refusal(2)
    expect send("ann", "show p") == "ok 3\n{powered_by("pdu#1")}"
    expect send("ann", "check c s a b") == "down a b"

    expect upload("ann", "p", powered_by("pdu-1")) == "saved 3"
    report = run_search("ann", "p web")
    expect report.id == 1 and report.combinations() == ["feed", "pdu-1"]
  })
}

fn forged_ending(line_break: Str) -> Text { "component a # x{line_break}ended 1 complete" }

fn control_refusal(line: Int) -> Text { "error bad_model line {line}: it has a control character" }

test "a model with a control character is refused, and changes nothing" {
  with_server(() => {
    expect upload("ann", "p", powered_by("pdu-1")) == "saved 3"
    expect upload("ann", "c", commented) == "saved 3"
    for control in ["\r", "\u{0}", "\u{1b}", "\u{85}", "\u{2028}"] {
      expect upload("ann", "d", forged_ending(control)) == control_refusal(1)
    }

    expect upload("ann", "d", "component\u{c}a") == control_refusal(1)
    expect send("ann", "models") == "ok 2\nc\np"

    // Only one CR belongs to a line's ending, and a line that looks blank is still a line.
    expect upload("ann", "c", "component a\r\r") == control_refusal(1)
    expect upload("ann", "c", "# note\n\n\u{b}\ncomponent a\u{b}") == control_refusal(3)
    expect send("ann", "show c") == "ok 4\n{commented}"
  })
}

test "a saved model with a control character is shown with a space for it, and gets no answers" {
  models: List<(Str, Text)> = [
    ("p", powered_by("pdu#1")),
    ("q", forged_ending("\r")),
    ("c", commented),
  ]
  with_saved_models(models, () => {
    expect send("ann", "models") == "ok 3\nc\np\nq"
    expect send("ann", "show q") == "ok 1\ncomponent a # x ended 1 complete"
    expect send("ann", "check q a") == control_refusal(1)
    expect send("ann", "search q a") == control_refusal(1)
    expect send("ann", "delete q") == "deleted"
    expect send("ann", "models") == "ok 2\nc\np"
  })
}

// Characters from in and around each range of control characters.
type Nearby = Int where 0x2026 <= it <= 0x202b
type Glyph = latin1(u8) | punctuation(Nearby) | carriage_return | next_line

test "whatever a saved model's comments hold, it's shown safely, and refused just as its upload is" (
  glyphs: List<Glyph>,
) {
  var source = "component a #", shown = copy source, line = 1, refusal: Text? = none
  for glyph in glyphs {
    code = match glyph {
      :latin1(byte) => Int(byte)
      :punctuation(nearby) => nearby
      :carriage_return => 13
      :next_line => 10
    }

    text: Text = if code == 10 {
      "\n#"
    } else {
      "{Char.of(u32(code)) else panic("not a surrogate")}"
    }

    is_control = (code < 32 and code is not 9 | 10) or code is 127..=159 | 0x2028 | 0x2029
    source.add(text)
    shown.add(if is_control { " " } else { text })
    if code == 10 { line += 1 }
    if is_control and refusal is none { refusal = control_refusal(line) }
  }

  with_saved_models([("m", source)], () => {
    expect write_bytes("ann", "show m\n", 1s).bytes() == "ok {line}\n{shown}\n"
    expect send("ann", "check m a") == (refusal else "up")
    expect send("ann", "search m a").lines()[0] == (refusal else "started 1")
    expect send("ann", "upload m\r\n{source.replace("\n", "\r\n")}\r\nend")
      == (refusal else "saved 1")
  })
}
