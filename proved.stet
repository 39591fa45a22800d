// Rules that compare two chains.
import ./core/declarations { History, Release }
import ./definitions/history_meaning { index_of, is_valid, last_version, schema_of, version_at }
import ./definitions/step_meaning { steps_fit }
import ./migrations { Chain }

// A history is still accepted with a plan in place of the releases that it came from. That the plan
// does what they did is claimed by `Chain.plan_from`.
pub fn plan_can_be_a_release(history: History, index: Size) -> Bool {
  claim result

  // The latest version's plan has no releases to replace.
  if index >= history.releases.size { return true }
  chain = Chain.new(history) catch _ { return true }
  version = if index == 0 { history.first_version } else { history.releases[index - 1].version }
  proof is_found(history, index)
  plan = chain.plan_from(version) else return false

  release = Release { version: plan.to_version, steps: plan.steps }
  shorter = History { ..history, releases: history.releases[..index] + [release] }
  proof stays_valid(shorter, history, index)
  _ = Chain.new(shorter) catch _ { return false }
  true
}

// Whether two histories are the same, apart from what follows their first `count` releases.
spec fn starts_alike(a: History, b: History, count: Int) -> Bool {
  identical(a, History { ..b, releases: a.releases })
    and 0 <= count <= min(a.releases.size, b.releases.size)
    and every i in 0..count { identical(a.releases[i], b.releases[i]) }
}

proof fn stays_valid(shorter: History, history: History, index: Int) {
  require is_valid(history), starts_alike(shorter, history, index)
  require index < history.releases.size, shorter.releases.size == index + 1
  require shorter.releases[index].version == last_version(history)
  require steps_fit(schema_of(history, index), shorter.releases[index].steps, history.version_field)
  claim is_valid(shorter)
}

proof fn is_found(history: History, index: Int) {
  require is_valid(history), 0 <= index <= history.releases.size
  claim index_of(history, version_at(history, index)) == index
}
