// Compares the package with the plain model, on random histories.
import json
import migrations { Chain, History, Refusal, Release }
import random
import ./model
import ./random_histories { damage, defaults_in, example, random_document, random_step }

test "a document is upgraded as the model upgrades it" (seed: u32) {
  var rng = random.new(seed)
  sample = example(edit rng, rng.below(12))
  chain = Chain.new(sample.history)
  for index, version in sample.versions {
    document = random_document(edit rng, sample.schemas[index])
    saved = sample.saved(edit rng, document, version)
    expected = sample.upgraded(index, document, sample.steps_since(index))
      else panic("the document is valid")
    expect chain.version_of(saved) == version
    expect chain.upgrade_step_by_step(saved) == expected
    expect chain.upgrade(saved) == expected
    expect chain.upgrade(expected) == expected
  }
}

test "a short form is the model's, and loads as the document does" (seed: u32) {
  var rng = random.new(seed)
  sample = example(edit rng, rng.below(12))
  chain = Chain.new(sample.history)
  defaults = defaults_in(sample.schemas[sample.schemas.size - 1])
  for index, version in sample.versions {
    document = random_document(edit rng, sample.schemas[index], defaults)
    saved = sample.saved(edit rng, document, version)
    expected = sample.short_form(index, document) else panic("the document is valid")
    expect chain.upgrade_to_short_form(saved) == expected
    expect chain.upgrade(expected) == chain.upgrade(saved)
    expect chain.upgrade_to_short_form(chain.upgrade(saved)) == expected
  }
}

test "a document is refused just when the model refuses it" (seed: u32) {
  var rng = random.new(seed)
  sample = example(edit rng, rng.below(6))
  chain = Chain.new(sample.history)
  field_names = sample.names.filter(name => name != sample.history.version_field)
  for index, version in sample.versions {
    // Some documents are damaged, and others were meant for a different version.
    var document = random_document(edit rng, sample.schemas[index])
    if rng.below(4) > 0 {
      damage(edit rng, field_names, edit document)
    } else {
      document = random_document(edit rng, sample.schemas[rng.below(sample.schemas.size)])
    }

    saved = sample.saved(edit rng, document, version)
    if sample.upgraded(index, document, sample.steps_since(index)) is some(expected) {
      expect chain.upgrade(saved) == expected
      expect chain.upgrade_step_by_step(saved) == expected
      expect sample.short_form(index, document) == chain.upgrade_to_short_form(saved)
    } else {
      expect chain.upgrade(saved) fails :invalid(_)
      expect chain.upgrade_step_by_step(saved) fails :invalid(_)
      expect chain.upgrade_to_short_form(saved) fails :invalid(_)
    }
  }
}

test "a document that's cut short, or repeats its version, is refused" (seed: u32) {
  var rng = random.new(seed)
  sample = example(edit rng, 2)
  chain = Chain.new(sample.history)
  document = random_document(edit rng, sample.schemas[0])
  saved = sample.saved(edit rng, document, sample.versions[0]).trim()
  expect chain.upgrade(saved.first_bytes(rng.below(saved.size))) fails :invalid(_)

  member = "{json.quote(sample.history.version_field)}:{sample.versions[0]}"
  expect chain.upgrade("\{{member},{saved[1..]}") fails :invalid(_)
}

test "a version that wasn't declared is refused, and has no schema or plan" (seed: u32) {
  var rng = random.new(seed)
  sample = example(edit rng, rng.below(6))
  chain = Chain.new(sample.history)
  latest = sample.latest_version()
  expect chain.latest_version() == latest

  nearby = sample.versions.flat_map(version => List.filled_by(2, at => version - 1 + 2 * at))
  for version in nearby + [Int.min_value(), Int.max_value()] {
    if sample.versions.has(version) { continue }
    expect chain.schema_at(version) is none and chain.plan_from(version) is none

    // The document would be valid in the nearest version.
    index = sample.versions.find_where(each => each > version) else sample.versions.size - 1
    document = random_document(edit rng, sample.schemas[index])
    saved = sample.saved(edit rng, document, version)
    if version > latest {
      expect chain.upgrade(saved) fails :from_the_future(version)
      expect chain.upgrade_step_by_step(saved) fails :from_the_future(version)
    } else {
      expect chain.upgrade(saved) fails :unknown_version(version)
      expect chain.upgrade_step_by_step(saved) fails :unknown_version(version)
    }
  }
}

test "a plan can stand in for the steps that it replaces" (seed: u32) {
  var rng = random.new(seed)
  sample = example(edit rng, rng.below(12))
  chain = Chain.new(sample.history)
  latest = chain.latest_version()
  for index, version in sample.versions[..sample.versions.size - 1] {
    plan = chain.plan_from(version) else panic("the version was declared")
    expect plan.from_version == version and plan.to_version == latest
    expect plan.steps.size <= plan.declared_steps == sample.steps_since(index).size

    document = random_document(edit rng, sample.schemas[index])
    saved = sample.saved(edit rng, document, version)
    expected = chain.upgrade_step_by_step(saved)
    expect sample.upgraded(index, document, plan.steps) == expected

    releases = sample.history.releases[..index] + [Release { version: latest, steps: plan.steps }]
    squashed = Chain.new(History { ..sample.history, releases })
    expect squashed.upgrade_step_by_step(saved) == expected
    expect squashed.schema_at(latest) == chain.schema_at(latest)

    // Older documents go through the plan too, with the defaults of their own day.
    older = rng.below(index + 1)
    old_document = random_document(edit rng, sample.schemas[older])
    old_saved = sample.saved(edit rng, old_document, sample.versions[older])
    expect squashed.upgrade(old_saved) == chain.upgrade_step_by_step(old_saved)
  }
}

test "upgrading at every release ends the same as upgrading once" (seed: u32) {
  var rng = random.new(seed)
  sample = example(edit rng, 6)
  first = random_document(edit rng, sample.schemas[0])
  saved = sample.saved(edit rng, first, sample.versions[0])

  var document = saved
  for count in 0..=6 {
    history = History { ..sample.history, releases: sample.history.releases[..count] }
    document = Chain.new(history).upgrade(document)
  }

  expect document == Chain.new(sample.history).upgrade(saved)
}

test "saving the short form at every release ends the same as upgrading once" (seed: u32) {
  var rng = random.new(seed)
  sample = example(edit rng, 6)
  first = random_document(edit rng, sample.schemas[0], sample.schemas.flat_map(defaults_in))
  saved = sample.saved(edit rng, first, sample.versions[0])

  var document = saved
  for count in 0..=6 {
    history = History { ..sample.history, releases: sample.history.releases[..count] }
    document = Chain.new(history).upgrade_to_short_form(document)
  }

  chain = Chain.new(sample.history)
  expect document == chain.upgrade_to_short_form(saved)
  expect chain.upgrade(document) == chain.upgrade(saved)
}

test "a history reads back from JSON" (seed: u32) {
  var rng = random.new(seed)
  history = example(edit rng, 4).history
  expect json.decode_strict<History>(json.encode_deep(history)) == history
}

test "each version has the model's schema" (seed: u32) {
  var rng = random.new(seed)
  sample = example(edit rng, rng.below(12))
  chain = Chain.new(sample.history)
  for index, schema in sample.schemas {
    derived = chain.schema_at(sample.versions[index]) else panic("the version was declared")
    expect model.written(model.schema_of(derived), "", 0) == model.written(schema, "", 0)
  }
}

test "a step is refused just when the model refuses it" (seed: u32) {
  var rng = random.new(seed)
  sample = example(edit rng, 2)
  version = sample.latest_version() + 1
  for _ in 0..20 {
    step = random_step(edit rng, sample.names, sample.schemas[2])
    var history = copy sample.history
    history.releases.push(Release { version, steps: [step] })
    if model.next_schema(sample.schemas[2], step, history.version_field) is none {
      expect Chain.new(history) fails Refusal { version, step_index: 0, .. }
    } else {
      expect Chain.new(history).latest_version() == version
    }
  }
}
