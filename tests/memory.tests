// An upgrade's memory has to follow the size of what it reads and writes.
import migrations { Chain, History, Shape }
import tasks

// Fails if the upgrade takes more than 100 bytes for each one that it reads or should write.
fn expect_upgrade(chain: Chain, document: Str, expected: Str) {
  limits = tasks.Limits { memory: 100 * (document.size + expected.size) }
  expect tasks.isolated(limits: limits, () => chain.upgrade(document)) == expected
}

fn fields_of(count: Size, shape: Shape) -> List<(Text, Shape)> {
  List.filled_by(count, n => ("f{n}", shape))
}

fn with_rows(version: Int, row: Str) -> Text {
  "\{\"version\":{version},\"rows\":[{List.filled(2000, row).join(",")}]}"
}

test "rows that leave out their optional fields take no memory for them" {
  row = Shape.object(fields_of(200, :optional))
  chain = Chain.new(History { fields: [("rows", :list(row))], releases: [] })
  expect_upgrade(chain, with_rows(1, `{}`), with_rows(1, `{}`))
}
