// A document's version has to be a JSON number.
import json { Sample }
import migrations { Chain, History }
import ./helpers { error_in, expect_invalid }

fn starting_at(first_version: Int) -> Chain {
  Chain.new(History { fields: [], releases: [], first_version })
}

fn with_version(value: Str) -> Text { `{"version":` + value + "}" }

fn expect_bad_version(chain: Chain, document: Str, reason: Str) {
  expect_invalid(chain, document, "version", reason)
  expect chain.version_of(document) fails :invalid(error_in(chain, document))
}

test "a version that's in quotes or null must be a whole number" {
  value = each(`"1"`, `"9007199254740992"`, `"-9007199254740992"`, "null")
  expect_bad_version(starting_at(1), with_version(value), "must be a whole number")
}

test "only a missing version is needed" { expect_bad_version(starting_at(1), `{}`, "is needed") }

test "a large version is read if it isn't in quotes" {
  expect starting_at(1).upgrade(`{"version":9007199254740992}`) fails :from_the_future(
    9007199254740992
  )

  chain = starting_at(20270107073358000)
  expect chain.upgrade(`{"version":20270107073358000}`) == `{"version":20270107073358000}`
  expect_bad_version(chain, `{"version":"20270107073358000"}`, "must be a whole number")
}

test "no other kind of value is a version, or is taken for a missing one" (sample: Sample, n: Int) {
  for value in [sample.tree(), json.from_text("{n}"), json.from_text("{n}.0")] {
    if value is :number(_) { continue }
    expect_bad_version(starting_at(n), with_version(value.json()), "must be a whole number")
  }

  expect starting_at(n).version_of(with_version("{n}")) == n
}
