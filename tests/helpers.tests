// Helpers for the tests that use the package as its callers do.
import json
import migrations { Chain, History, Problem, Reason, Refusal, Release, Shape, Step }

pub fn default(number: Int) -> Shape { :default(json.from_int(number)) }

// The first of the releases is version 2.
pub fn history_of(fields: [(Text, Shape)], releases: [List<Step>]) -> History {
  History {
    fields,
    releases: List.filled_by(releases.size, at => Release { version: at + 2, steps: releases[at] }),
  }
}

pub fn chain_of(fields: [(Text, Shape)], releases: [List<Step>] = []) -> Chain {
  Chain.new(history_of(fields, releases))
}

pub fn plan_of(history: History) -> List<Step> {
  Chain.new(history).plan_from(1)?.steps else panic("the version was declared")
}

// Upgrades in one pass, step by step, at every release, and with the plan as the only release.
pub fn expect_upgrade(history: History, document: Str, expected: Str) {
  chain = Chain.new(history)
  expect chain.upgrade(document) == expected
  expect chain.upgrade_step_by_step(document) == expected

  var saved: Text = document
  for count in chain.version_of(document)..=history.releases.size {
    saved = Chain.new(History { ..history, releases: history.releases[..count] }).upgrade(saved)
  }

  expect chain.upgrade(saved) == expected

  release = Release { version: chain.latest_version(), steps: plan_of(history) }
  expect Chain.new(History { ..history, releases: [release] }).upgrade(document) == expected
}

// The short form has to load as the document does, and stay the same when it's saved again.
pub fn expect_short(history: History, document: Str, expected: Str) {
  chain = Chain.new(history)
  expect chain.upgrade_to_short_form(document) == expected
  expect chain.upgrade(expected) == chain.upgrade(document)
  expect chain.upgrade_to_short_form(chain.upgrade(document)) == expected
  expect chain.upgrade_to_short_form(expected) == expected
}

// The steps are version 2, and the last of them has to be the one that's refused.
pub fn expect_refusal(fields: [(Text, Shape)], steps: List<Step>, reason: Reason) {
  refusal = Refusal { version: 2, step_index: steps.size - 1, reason }
  expect chain_of(fields, [steps]) fails refusal
}

// Returns why a document is refused, having checked that every way of upgrading it says the same.
pub fn problem_in(chain: Chain, document: Str) -> Problem {
  _ = chain.upgrade(document) catch problem {
    expect chain.upgrade_step_by_step(document) fails problem
    expect chain.upgrade_to_short_form(document) fails problem
    return problem
  }

  panic("the document was accepted")
}

pub fn error_in(chain: Chain, document: Str) -> json.Error {
  problem = problem_in(chain, document)
  :invalid(error) = problem else panic("{problem}")
  error
}

// Checks the problem's path, reason and message. The message should have the path as JSON would
// quote it, or nothing for an empty one, unless `quoted` gives another spelling.
pub fn expect_invalid(chain: Chain, document: Str, path: Str, reason: Str, quoted: Str? = none) {
  error = error_in(chain, document)
  expect error.path == path and "{error.reason}" == reason

  fault = if path.is_empty() and quoted is none {
    "{reason}"
  } else {
    "{quoted else json.quote(path)} {reason}"
  }

  expect "{Problem.invalid(error)}" == "the document is invalid: {fault}"
}
