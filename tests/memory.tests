// An upgrade's memory has to follow the size of what it reads and writes.
import migrations { Chain, Shape, Step }
import tasks
import ./helpers { chain_of }

// Fails if the upgrade takes more than 100 bytes for each one that it reads or should write.
fn expect_modest_memory(chain: Chain, document: Str, expected: Str) {
  limits = tasks.Limits { memory: 100 * (document.size + expected.size) }
  expect tasks.isolated(limits: limits, () => chain.upgrade(document)) == expected
}

fn fields_of(count: Size, shape: Shape) -> List<(Text, Shape)> {
  List.filled_by(count, n => ("f{n}", shape))
}

fn with_rows(version: Int, row: Str) -> Text {
  "\{\"version\":{version},\"rows\":[{List.filled(2000, row).join(",")}]}"
}

test "rows that leave out their optional fields take no memory for them" {
  row = Shape.object(fields_of(200, :optional))
  chain = chain_of([("rows", :list(row))])
  expect_modest_memory(chain, with_rows(1, `{}`), with_rows(1, `{}`))
}

// The tests below try each way that a field can be in neither the document nor the result.
test "a field that's left out and then dropped takes no memory" {
  shape: Shape = each(
    :optional,
    :default(:text("x".repeat(100))),
    :list(:required),
    :object([("inner", :list(:required))]),
    :map(:required),
    :maybe(:object([("inner", :required)])),
  )

  steps = List.filled_by(100, n => Step.drop("rows[].f{n}"))
  chain = chain_of([("rows", :list(:object(fields_of(100, shape))))], [steps])
  expect_modest_memory(chain, with_rows(1, `{}`), with_rows(2, `{}`))
}

test "a field that stays out takes no memory, wherever it comes from and goes" {
  wide = Shape.object(fields_of(200, :optional))
  (step, row): (Step, Str) = each(
    (:add("rows[].b", wide), `{"a":[{}],"b":{}}`),
    (:add("rows[].b", :list(wide)), `{"a":[{}],"b":[]}`),
    (:add("rows[].b", :map(wide)), `{"a":[{}],"b":{}}`),
    (:add("rows[].b", :maybe(wide)), `{"a":[{}]}`),
    (:rename("rows[].a", "b"), `{"b":[{}]}`),
    (:wrap("rows[].a[]", "b"), `{"a":[{"b":{}}]}`),
    (:unwrap("rows[]", "a"), `[{}]`),
    (:drop("rows[].a"), `{}`),
  )

  chain = chain_of([("rows", :list(:object([("a", :list(wide))])))], [[step]])
  expect_modest_memory(chain, with_rows(1, `{"a":[{}]}`), with_rows(2, row))
}

test "entries and sections take no memory for the fields that they leave out" {
  wide = Shape.object(fields_of(200, :optional))
  (shape, row): (Shape, Str) =
    each((:map(wide), `{"key":{}}`), (:maybe(wide), "null"), (:maybe(wide), `{"f0":0}`))
  chain = chain_of([("rows", :list(shape))])
  expect_modest_memory(chain, with_rows(1, row), with_rows(1, row))
}

test "the short form takes no memory for the defaults that it leaves out" {
  row = Shape.object(fields_of(100, :default(:text("x".repeat(100)))))
  chain = chain_of([("rows", :list(row))])
  document = with_rows(1, `{}`)
  limits = tasks.Limits { memory: 200 * document.size }
  expect tasks.isolated(limits: limits, () => chain.upgrade_to_short_form(document)) == document
}
