// Compares the package with the plain model, on random histories.
import json
import migrations { Chain, History, Refusal, Release }
import random
import ./model
import ./random_histories { example, random_document, random_step }

test "a document is upgraded as the model upgrades it" (seed: u32) {
  var rng = random.new(seed)
  sample = example(edit rng, rng.below(12))
  chain = Chain.new(sample.history)
  for index, schema in sample.schemas {
    var saved = random_document(edit rng, schema)
    var meant = model.read(schema, saved) else panic("the document is valid")
    _ = saved.put("version", json.from_int(index + 1))
    for step in sample.steps_since(index + 1) { expect model.run(edit meant, step) }

    expected = model.written(meant, sample.schemas.size)
    expect chain.upgrade_step_by_step(saved.json()) == expected
    expect chain.upgrade(saved.json()) == expected
    expect chain.upgrade(expected) == expected
  }
}

test "a plan can stand in for the steps that it replaces" (seed: u32) {
  var rng = random.new(seed)
  sample = example(edit rng, rng.below(12))
  chain = Chain.new(sample.history)
  latest = chain.latest_version()
  for version in 1..latest {
    plan = chain.plan_from(version) else panic("the version was declared")
    expect plan.steps.size <= plan.declared_steps == sample.steps_since(version).size

    schema = sample.schemas[version - 1]
    var saved = random_document(edit rng, schema)
    var meant = model.read(schema, saved) else panic("the document is valid")
    _ = saved.put("version", json.from_int(version))
    expected = chain.upgrade_step_by_step(saved.json())
    for step in plan.steps { expect model.run(edit meant, step) }
    expect model.written(meant, latest) == expected

    releases =
      sample.history.releases[..version - 1] + [Release { version: latest, steps: plan.steps }]
    squashed = Chain.new(History { ..sample.history, releases })
    expect squashed.upgrade_step_by_step(saved.json()) == expected
    expect squashed.schema_at(latest) == chain.schema_at(latest)
  }
}

test "upgrading at every release ends the same as upgrading once" (seed: u32) {
  var rng = random.new(seed)
  sample = example(edit rng, 6)
  var saved = random_document(edit rng, sample.schemas[0])
  _ = saved.put("version", json.from_int(1))

  var document = saved.json()
  for count in 0..=6 {
    history = History { ..sample.history, releases: sample.history.releases[..count] }
    document = Chain.new(history).upgrade(document)
  }

  expect document == Chain.new(sample.history).upgrade(saved.json())
}

test "a history reads back from JSON" (seed: u32) {
  var rng = random.new(seed)
  history = example(edit rng, 4).history
  expect json.decode_strict<History>(json.encode_deep(history)) == history
}

test "each version has the model's schema" (seed: u32) {
  var rng = random.new(seed)
  sample = example(edit rng, rng.below(12))
  chain = Chain.new(sample.history)
  for index, schema in sample.schemas {
    derived = chain.schema_at(index + 1) else panic("the version was declared")
    expect model.written(model.schema_of(derived), 0) == model.written(schema, 0)
  }
}

test "a step is refused just when the model refuses it" (seed: u32) {
  var rng = random.new(seed)
  sample = example(edit rng, 2)
  for _ in 0..20 {
    step = random_step(edit rng, sample.names, sample.schemas[2])
    var history = copy sample.history
    history.releases.push(Release { version: 4, steps: [step] })
    if model.next_schema(sample.schemas[2], step) is none {
      expect Chain.new(history) fails Refusal { version: 4, step_index: 0, .. }
    } else {
      expect Chain.new(history).latest_version() == 4
    }
  }
}
