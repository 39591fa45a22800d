// Helpers for the tests that use the package as its callers do.
import json
import migrations { Chain, History, Reason, Refusal, Release, Shape, Step }

pub fn default(number: Int) -> Shape { :default(json.from_int(number)) }

// The first of the releases is version 2.
pub fn history_of(fields: [(Text, Shape)], releases: [List<Step>]) -> History {
  History {
    fields,
    releases: List.filled_by(releases.size, at => Release { version: at + 2, steps: releases[at] }),
  }
}

pub fn plan_of(history: History) -> List<Step> {
  Chain.new(history).plan_from(1)?.steps else panic("the version was declared")
}

// Upgrades in one pass, step by step, at every release, and with the plan as the only release.
pub fn expect_upgrade(history: History, document: Str, expected: Str) {
  chain = Chain.new(history)
  expect chain.upgrade(document) == expected
  expect chain.upgrade_step_by_step(document) == expected

  var saved: Text = document
  for count in chain.version_of(document)..=history.releases.size {
    saved = Chain.new(History { ..history, releases: history.releases[..count] }).upgrade(saved)
  }

  expect chain.upgrade(saved) == expected

  release = Release { version: chain.latest_version(), steps: plan_of(history) }
  expect Chain.new(History { ..history, releases: [release] }).upgrade(document) == expected
}

// The steps are version 2, and the last of them has to be the one that's refused.
pub fn expect_refusal(fields: [(Text, Shape)], steps: List<Step>, reason: Reason) {
  refusal = Refusal { version: 2, step_index: steps.size - 1, reason }
  expect Chain.new(history_of(fields, [steps])) fails refusal
}

pub fn expect_invalid(fields: [(Text, Shape)], document: Str, fault: Str) {
  message = Chain.new(history_of(fields, [])).upgrade(document) catch problem { "{problem}" }
  expect message == "the document is invalid: {fault}"
}

// Returns why a document is invalid, having checked that every way of upgrading it says the same.
pub fn error_in(chain: Chain, document: Str) -> json.Error {
  _ = chain.upgrade(document) catch problem {
    expect chain.upgrade_step_by_step(document) fails problem
    expect chain.upgrade_to_short_form(document) fails problem
    :invalid(error) = problem else panic("{problem}")
    return error
  }

  panic("the document was accepted")
}

pub fn expect_error(chain: Chain, document: Str, path: Str, reason: Str) {
  error = error_in(chain, document)
  expect error.path == path and "{error.reason}" == reason
}
