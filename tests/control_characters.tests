// A problem may be printed to a terminal, so a document mustn't put a control character in it.
import json
import migrations { Chain, History, Problem }
import ./helpers { chain_of, error_in, expect_invalid, history_of }

fn with_map() -> Chain { chain_of([("m", :map(:object([("x", :required)])))]) }

test "a path hides a key's control character, and then gives the key with an escape" {
  key = each(`\u009b2J`, `\u007f2J`, `\u00852J`, `\u001b2J`)
  document = `{"version":1,"m":{"` + key + `":{}}}`
  path = "m.\u{FFFD}2J.x (in the entry {key})"
  expect_invalid(with_map(), document, path, "is needed", quoted: "\"{path}\"")
}

test "a path hides an undeclared member's control character" {
  reason = "isn't a field in the document's version"
  expect_invalid(chain_of([]), `{"version":1,"\u009b2J":1}`, "\u{FFFD}2J", reason)
}

test "a key's backslash isn't taken for an escape" {
  (key, path, quoted) = each(
    (`\\u009b`, `m.\u009b.x`, `"m.\\u009b.x"`),
    (
      `C:\\temp\n`,
      `m.C:\temp` + "\u{FFFD}" + `.x (in the entry C:\temp\u000a)`,
      `"m.C:\\temp` + "\u{FFFD}" + `.x (in the entry C:\\temp\n)"`,
    ),
  )

  expect_invalid(with_map(), `{"version":1,"m":{"` + key + `":{}}}`, path, "is needed", quoted)
}

test "a message spells a whole key's control character as JSON does, or else with its number" {
  (key, spelling) = each(
    (`\u0000`, `\u0000`),
    (`\u0008`, `\b`),
    (`\u0009`, `\t`),
    (`\u000c`, `\f`),
    (`\u000d`, `\r`),
    (`\u009f`, `\u009f`),
  )

  start = "m.\u{FFFD}.x (in the entry "
  document = `{"version":1,"m":{"` + key + `":{}}}`
  expect_invalid(with_map(), document, "{start}{key})", "is needed", "\"{start}{spelling})\"")
}

fn with_maps() -> Chain { chain_of([("m", :map(:map(:object([("x", :required)]))))]) }

// A missing value and a repeat get their paths from different code.
fn each_fault() -> (Str, Str) { each((`{}`, "is needed"), (`{"x":1,"x":2}`, "is repeated")) }

test "two whole keys follow a path, the inner one first" {
  (entry, reason) = each_fault()
  start = "m.a\u{FFFD}.b\u{FFFD}.x"
  expect_invalid(
    with_maps(),
    `{"version":1,"m":{"a\u009b":{"b\n":` + entry + "}}}",
    start + ` (in the entry b\u000a) (in the entry a\u009b)`,
    reason,
    quoted: "\"{start}" + ` (in the entry b\n) (in the entry a\u009b)"`,
  )
}

test "a key that looks as if a whole key followed it is shown as it is" {
  (entry, reason) = each_fault()
  document = `{"version":1,"m":{"a (in the entry b)":{"c":` + entry + "}}}"
  expect_invalid(with_maps(), document, "m.a (in the entry b).c.x", reason)
}

test "a key that's met twice follows the path once, except on the way to a repeat" {
  (entry, reason) = each_fault()
  keys = ` (in the entry \u009b)`.repeat(if reason == "is repeated" { 2 } else { 1 })
  path = "m.\u{FFFD}.\u{FFFD}.x{keys}"
  document = `{"version":1,"m":{"\u009b":{"\u009b":` + entry + "}}}"
  expect_invalid(with_maps(), document, path, reason, quoted: "\"{path}\"")
}

test "an upgraded document keeps a control character" {
  expect with_map().upgrade(`{"version":1,"m":{"\u009b2J":{"x":1}}}`)
    == `{"version":1,"m":{"` + "\u{9b}" + `2J":{"x":1}}}`
}

// Each way for a document to be invalid at a member, or inside it. NAME is that member's name.
const faulty_members: List<Text> = [
  `NAME:0`,
  `NAME:0,NAME:0`,
  `"m":{NAME:{}}`,
  `"m":{NAME:null}`,
  `"m":{NAME:[]}`,
  `"m":{NAME:{"x":0,NAME:0}}`,
  `"m":{NAME:{"x":0,"":0}}`,
  `"m":{NAME:{"x":[{NAME:{NAME:0,NAME:0}}]}}`,
  `"maps":{NAME:{NAME:0}}`,
  `"declared":{}`,
  `"declared":{NAME:0`,
]

test "no control character gets into a problem, wherever it is in a name and a document" {
  control = Char(u8(each(0..0xA0)))
  if control is ' '..='~' { return }

  // The last is past where a path cuts a name short.
  for name in ["{control}", "a{control}{control}\\", "{"é".repeat(60)}{control}"] {
    history = history_of(
      [
        ("m", :map(:object([("x", :required)]))),
        ("maps", :map(:map(:list(:required)))),
        ("declared", :maybe(:object([(name, :required)]))),
      ],
      [],
    )

    chain = Chain.new(history)
    for members in faulty_members {
      expect_printable(
        error_in(chain, `{"version":1,` + members.replace("NAME", json.quote(name)) + "}")
      )
    }

    expect_printable(error_in(Chain.new(History { ..history, version_field: name }), `{}`))
  }
}

fn expect_printable(error: json.Error) {
  for text in [error.path, "{error}", "{Problem.invalid(error)}"] {
    expect not text.chars.any(c => Int(c) is 0..=0x1F | 0x7F..=0x9F)
  }
}
