// A document's version has to be a whole JSON number, and one that was declared.
import json { Sample }
import migrations { Chain, History, Release }
import ./helpers { error_in, expect_invalid, problem_in }

fn starting_at(first_version: Int) -> Chain {
  Chain.new(History { fields: [], releases: [], first_version })
}

// Its versions are 1 and 3.
fn skipping_two() -> Chain {
  Chain.new(History { fields: [], releases: [Release { version: 3, steps: [] }] })
}

fn with_version(value: Str) -> Text { `{"version":` + value + "}" }

fn expect_bad_version(chain: Chain, document: Str, reason: Str) {
  expect_invalid(chain, document, "version", reason)
  expect chain.version_of(document) fails :invalid(error_in(chain, document))
}

test "a document's version can be read without upgrading it" {
  chain = Chain.new(History { fields: [], releases: [], first_version: 0, version_field: "format" })
  expect chain.version_of(`{"version":1,"format":12}`) == 12
  expect chain.version_of(`{"version":1}`) fails :invalid(_)
  expect chain.upgrade(`{"format":0}`) == `{"format":0}`
}

test "a document from a future version is refused, whatever it holds" {
  expect skipping_two().upgrade(`{"version":4}`) fails :from_the_future(4)
  expect skipping_two().upgrade(`{"novelty":[],"version":9000}`) fails :from_the_future(9000)
}

test "a version that's too early, or was skipped, is unknown" {
  version = each(0, 2)
  expect skipping_two().upgrade(with_version("{version}")) fails :unknown_version(version)
}

test "a problem says which version was refused, and why" {
  (version, message) = each(
    ("2", "the document's version, 2, was never declared"),
    ("4", "the document is from a future version, 4"),
  )

  expect "{problem_in(skipping_two(), with_version(version))}" == message
}

test "a version with a point or an exponent is invalid, even if it looks like the future" {
  (value, reason) = each(
    ("1.5", "must be a whole number"),
    ("3.0", "must be a whole number, without a point"),
    ("8.0", "must be a whole number, without a point"),
    ("1e0", "must be a whole number, without an exponent"),
  )

  expect_bad_version(skipping_two(), with_version(value), reason)
}

test "a version that doesn't fit in 64 bits must be a whole number" {
  expect_bad_version(skipping_two(), with_version("99999999999999999999"), "must be a whole number")
}

test "a version that's in quotes or null must be a whole number" {
  value = each(`"1"`, `"9007199254740992"`, `"-9007199254740992"`, "null")
  expect_bad_version(starting_at(1), with_version(value), "must be a whole number")
}

test "only a missing version is needed" {
  expect_bad_version(starting_at(1), each(`{}`, "null"), "is needed")
}

test "any other document that isn't an object is refused for that" {
  expect_invalid(starting_at(1), each("[]", "1", `"1"`, "true"), "", "must be an object")
}

test "a large version is read if it isn't in quotes" {
  expect starting_at(1).upgrade(`{"version":9007199254740992}`) fails :from_the_future(
    9007199254740992
  )

  chain = starting_at(20270107073358000)
  expect chain.upgrade(`{"version":20270107073358000}`) == `{"version":20270107073358000}`
  expect_bad_version(chain, `{"version":"20270107073358000"}`, "must be a whole number")
}

test "no other kind of value is a version, or is taken for a missing one" (sample: Sample, n: Int) {
  for value in [sample.tree(), json.from_text("{n}"), json.from_text("{n}.0")] {
    if value is :number(_) { continue }
    expect_bad_version(starting_at(n), with_version(value.json()), "must be a whole number")
  }

  expect starting_at(n).version_of(with_version("{n}")) == n
}
