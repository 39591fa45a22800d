// Upgrades JSON documents through declared steps, and squashes a long chain of steps into one
// shorter plan.
//
// Start here: this is all that a caller sees. The rest of what runs is in core/, the terms that the
// claims use are in definitions/, and their proofs are in lemmas/. README.md has a map.

pub module

import json { Json }
import ./core/declarations
import ./core/edits { Edit }
import ./core/filling
import ./core/json_input
import ./core/nodes { Node }
import ./core/problems { invalid }
import ./core/reading
import ./core/rows { Row }
import ./core/short_writing
import ./core/stages { Stage }
import ./core/writing
import ./definitions/counts { keeps_outlines, only_drops_lose }
import ./definitions/document_trees { document_tree, fits_schema }
import ./definitions/edit_meaning { after_all }
import ./definitions/filled_trees { filled }
import ./definitions/history_meaning {
  as_declared, index_of, is_valid, last_version, latest_schema, schema_of, steps_of, steps_since,
  version_at,
}
import ./definitions/same_outcomes { do_the_same, gives_outcome }
import ./definitions/schema_numbers { is_numbered }
import ./definitions/short_form_rules { has_no_defaults, stands_for }
import ./definitions/short_trees { shortened }
import ./definitions/step_meaning { after_steps, all_find_their_fields, step_fits, steps_fit }
import ./definitions/tree_texts { document_json }
import ./lemmas/counts_are_kept
import ./lemmas/outcomes_are_latest
import ./lemmas/short_form_restores
import ./lemmas/step_lists

pub type History = declarations.History
pub type Release = declarations.Release
pub type Shape = declarations.Shape
pub type Step = declarations.Step
pub type Refusal = declarations.Refusal
pub type Reason = declarations.Reason
pub type Problem = problems.Problem

// Steps that lead straight from one version to the latest. They can be declared as a release of
// their own, to stand in for the `declared_steps` that they replace.
pub data Plan is Json { from_version: Int, to_version: Int, steps: List<Step>, declared_steps: Int }

Plan is Shown {
  fn text(self) -> Text {
    count = @steps.size.with_noun("step", "steps")
    var text = "version {@from_version} to {@to_version}, in {count}"
    text.add(" for the {@declared_steps} declared")
    for step in @steps { text.add("\n  {step}") }
    text
  }
}

// A history whose steps have all been checked. Build it once, and use it for every document.
pub type Chain {
  version_field: Text,
  edits: List<Edit>,
  stages: List<Stage>,
  history: ProofOnly<History>,  // The claims are about what the author declared.
} where stages.size > 0
  claim is_valid(@history) and @version_field == @history.version_field
  claim @stages.size == @history.releases.size + 1

  // Each version has a stage with its schema, which starts at the first step that came after it.
  claim every index, stage in @stages {
    stage.version == version_at(@history, index)
      and stage.schema == schema_of(@history, index)
      and is_numbered(stage.schema, 0)
      and stage.first_edit <= @edits.size
      and identical(
        @edits[stage.first_edit..].map(change => change.step),
        steps_since(@history, index),
      )
  }

  // For every document, a stage's outcome is what the steps since its version would give.
  claim every stage in @stages {
    stage.first_edit <= @edits.size
      and stage.outcome == after_all(stage.schema, @edits[stage.first_edit..])
      and gives_outcome(@edits[stage.first_edit..], stage.schema, stage.outcome)
      and stage.plan.size <= @edits.size - stage.first_edit
      and steps_fit(stage.schema, stage.plan.map(change => change.step), @version_field)
  }

// Derives each version's schema from the first, and refuses the first step that doesn't fit.
pub fn Chain.new(history: History) -> Chain fails Refusal {
  claim succeeds == is_valid(history)
  claim if succeeds { identical(result.history, history) }

  // A step that names a field that's missing at its stage is refused.
  claim if succeeds {
    every index, release in history.releases {
      all_find_their_fields(schema_of(history, index), release.steps)
    }
  }

  var version = history.first_version
  var schema = first_schema(history) catch reason {
    fail Refusal { version, step_index: none, reason }
  }

  var changes = List<Edit>()
  var starts: List<(Int, Node, Size)> = [(version, schema, 0)]
  for at, release in history.releases {
    invariant version == version_at(history, at) and schema == schema_of(history, at)
    invariant identical(changes.map(change => change.step), steps_of(history.releases[..at]))
    invariant starts.size == at + 1
    invariant every i, start in starts {
      start.0 == version_at(history, i)
        and start.1 == schema_of(history, i)
        and is_numbered(start.1, 0)
        and start.2 == steps_of(history.releases[..i]).size
    }

    invariant every i in 0..at {
      history.releases[i].version > version_at(history, i)
        and steps_fit(schema_of(history, i), history.releases[i].steps, history.version_field)
        and all_find_their_fields(schema_of(history, i), history.releases[i].steps)
    }

    if release.version <= version {
      fail Refusal { version: release.version, step_index: none, reason: :out_of_order }
    }

    version = release.version
    changes.append(run_release(edit schema, release, history.version_field))
    schema = schema.numbered()
    starts.push((version, schema, changes.size))
  }

  all_stages = starts.map(((number, start, first_edit)) => {
    Stage(number, start, first_edit, changes, history.version_field)
  })

  Chain {
    version_field: history.version_field,
    edits: changes,
    stages: all_stages,
    history: proof_only(history),
  }
}

fn first_schema(history: History) -> Node fails Reason {
  schema = nodes.from_shape(:object(history.fields))
  edits.check_version_field(schema, history.version_field)
  schema.numbered()
}

// Takes a schema through a release's steps, and returns their edits.
fn run_release(edit schema: Node, release: Release, version_field: Str) -> List<Edit>
    fails Refusal {
  claim succeeds == steps_fit(old schema, release.steps, version_field)
  claim if succeeds {
    schema == after_steps(old schema, release.steps)
      and identical(result.map(change => change.step), release.steps)
      and all_find_their_fields(old schema, release.steps)
  }

  var changes = List<Edit>()
  for index, step in release.steps {
    invariant schema == after_steps(old schema, release.steps[..index])
    invariant identical(changes.map(change => change.step), release.steps[..index])
    invariant steps_fit(old schema, release.steps[..index], version_field)
    invariant all_find_their_fields(old schema, release.steps[..index])

    // This only makes the proof quicker.
    proof step_lists.one_more_step(old schema, release.steps, index, version_field)
    change = advance(edit schema, step, version_field) catch reason {
      fail Refusal { version: release.version, step_index: index, reason }
    }

    changes.push(change)
  }

  changes
}

fn advance(edit schema: Node, step: Step, version_field: Str) -> Edit fails Reason {
  claim succeeds == step_fits(old schema, step, version_field)

  change = edits.compile(step)
  edits.advance(edit schema, change, version_field)
  change
}

pub fn Chain.latest_version(self) -> Int {
  claim result == last_version(@history)

  @stages[@stages.size - 1].version
}

// Returns a version's schema, with its fields sorted by name, or none if it wasn't declared.
pub fn Chain.schema_at(self, version: Int) -> Shape? {
  claim identical(
    result,
    if index_of(@history, version) is some(index) {
      schema_of(@history, index).shape()
    } else {
      none
    },
  )

  schema = @stages[try @stage_index(version)].schema
  shape = schema.shape() else panic("a default is smaller than 1 GiB")
  shape
}

// Returns the squashed plan for a version's documents, or none if it wasn't declared.
pub fn Chain.plan_from(self, version: Int) -> Plan? {
  claim (result is none) == (index_of(@history, version) is none)
  claim if result is some(plan) {
    plan.from_version == version and plan.to_version == last_version(@history)
  }

  claim if result is some(plan) and index_of(@history, version) is some(index) {
    plan.steps.size <= plan.declared_steps == steps_since(@history, index).size
  }

  // Its steps can be a release, and they make of every document what the declared ones do.
  claim if result is some(plan) and index_of(@history, version) is some(index) {
    steps_fit(schema_of(@history, index), plan.steps, @history.version_field)
      and do_the_same(schema_of(@history, index), plan.steps, steps_since(@history, index))
  }

  stage = @stages[try @stage_index(version)]
  proof step_lists.same_outcome(stage.schema, stage.plan, @edits[stage.first_edit..], stage.outcome)
  Plan {
    from_version: version,
    to_version: @latest_version(),
    steps: stage.plan.map(change => change.step),
    declared_steps: @edits.size - stage.first_edit,
  }
}

// Returns a JSON document as it would be in the latest version. This takes one pass, however many
// versions behind it is.
pub fn Chain.upgrade(self, document: Str) -> Text fails Problem {
  // Both ways give the same text, or refuse the document with the same problem.
  claim if @upgrade_step_by_step(document) returns text { succeeds and result == text }
  claim if @upgrade_step_by_step(document) fails problem { fails problem }

  claim if @version_of(document) returns version {
    if version > last_version(@history) {
      fails :from_the_future(version)
    } else if index_of(@history, version) is none {
      fails :unknown_version(version)
    }
  }

  // A document that fits its own version's schema is accepted, and no other is. The result is what
  // the steps since that version make of its values and that version's defaults.
  claim if @version_of(document) returns version and index_of(@history, version) is some(index) {
    spec schema = schema_of(@history, index)
    spec root = parse(document).root()
    spec tree = after_steps(document_tree(schema, root), steps_since(@history, index))
    if fits_schema(schema, root, @history.version_field) {
      succeeds and result == document_json(tree, @history.version_field, last_version(@history))
    } else {
      fails :invalid(_)
    }
  }

  claim if @version_of(document) fails problem { fails problem }

  // No value is lost, and no default is changed, unless a step drops its field.
  claim if succeeds and index_of(@history, @version_of(document)) is some(index) {
    spec tree = document_tree(schema_of(@history, index), parse(document).root())
    only_drops_lose(tree, steps_since(@history, index))
  }

  // No section or entry is made up. Unless a step drops it, a section stays absent, null or
  // present, and a map keeps exactly its keys, in order.
  claim if succeeds and index_of(@history, @version_of(document)) is some(index) {
    spec tree = document_tree(schema_of(@history, index), parse(document).root())
    keeps_outlines(tree, steps_since(@history, index))
  }

  (index, row) = @read(document)
  spec as_read = filled(@stages[index].schema, row)
  spec changes = @edits[@stages[index].first_edit..]
  proof step_lists.edits_follow_steps(as_read, changes)
  proof counts_are_kept.steps_that_fit_keep_counts(as_read, changes)
  writing.write(@stages[index].outcome, row, @version_field, @latest_version())
}

// Gives the same answer as `upgrade`, by running every step since the document's version in turn.
pub fn Chain.upgrade_step_by_step(self, document: Str) -> Text fails Problem {
  (index, row) = @read(document)
  stage = @stages[index]
  var tree = filling.fill(stage.schema, row)
  edits.apply_all(edit tree, @edits[stage.first_edit..]) catch _ {
    prove false  // The claims on `upgrade` would say nothing of a document that got here.
    panic("a step that fits a schema fits its documents")
  }

  writing.write(tree, Row(), @version_field, @latest_version())
}

// Returns what `upgrade` does, less the fields that hold the latest version's default, and the
// objects, lists and maps that are then empty. This is the form to save, and `upgrade` restores it.
pub fn Chain.upgrade_to_short_form(self, document: Str) -> Text fails Problem {
  // It refuses just the documents that `upgrade` does, with the same problem.
  claim if @upgrade(document) returns _ { succeeds }
  claim if @upgrade(document) fails problem { fails problem }

  // The result is the tree that `upgrade` writes, shortened by the latest version's schema. No
  // field of it holds that version's default, and reading puts back each one that it leaves out.
  claim if succeeds and index_of(@history, @version_of(document)) is some(index) {
    spec as_read = document_tree(schema_of(@history, index), parse(document).root())
    spec tree = after_steps(as_read, steps_since(@history, index))
    spec short = shortened(latest_schema(@history), tree)
    result == document_json(short, @history.version_field, last_version(@history))
      and has_no_defaults(latest_schema(@history), short)
      and stands_for(latest_schema(@history), short, tree)
  }

  (index, row) = @read(document)
  spec schema = @stages[index].schema
  spec changes = @edits[@stages[index].first_edit..]
  proof step_lists.edits_follow_steps(filled(schema, row), changes)

  // The outcome is what the steps make of the schema, and so it has the latest version's defaults.
  proof step_lists.edits_follow_steps(schema, changes)
  proof outcomes_are_latest.steps_lead_to_the_latest(@history, index)
  prove as_declared(@stages[index].outcome) == latest_schema(@history)  // This makes it quicker.
  proof short_form_restores.only_defaults_go(@stages[index].outcome, row)
  short_writing.write(@stages[index].outcome, row, @version_field, @latest_version())
}

// Returns the version that a document says it has.
pub fn Chain.version_of(self, document: Str) -> Int fails Problem {
  claim if succeeds {
    spec member = json_input.member_of(parse(document).root(), @history.version_field)
    member.value() is :number(_) and result == member.int()
  }

  claim if succeeds and not json_input.may_have_a_half(@history.version_field) {
    result == parse(document).root().at(@history.version_field).int()
  }

  @version_in(parse(document))
}

fn parse(document: Str) -> json.Doc fails Problem {
  json_input.parse(document) catch error { fail invalid(error) }
}

fn Chain.version_in(self, parsed: json.Doc) -> Int fails Problem {
  json_input.whole_number(json_input.member_of(parsed.root(), @version_field)) catch error {
    fail invalid(error)
  }
}

// Returns the index of the document's stage, and its values.
fn Chain.read(self, document: Str) -> (Int, Row) fails Problem {
  parsed = parse(document)
  version = @version_in(parsed)
  if version > @latest_version() { fail :from_the_future(version) }
  index = @stage_index(version) else fail :unknown_version(version)
  row = reading.read(@stages[index].schema, parsed.root(), @version_field) catch error {
    fail invalid(error)
  }

  (index, row)
}

fn Chain.stage_index(self, version: Int) -> Int? {
  claim result == index_of(@history, version)

  @stages.find_where(stage => stage.version == version)
}
