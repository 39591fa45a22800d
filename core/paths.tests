expect parse("title") == [:field("title")]
expect parse("layers[].name") == [:field("layers"), :items, :field("name")]
expect parse("grid[][]") == [:field("grid"), :items, :items]
expect parse("bags[*][].*") == [:field("bags"), :entries, :items, :field("*")]
expect parse(`a\[*\]`) == [:field("a[*]")]
expect parse(`editor\.font.größe`) == [:field("editor.font"), :field("größe")]

test "a malformed path is refused" {
  text = each("", ".", "a.", ".a", "a..b", "[]", "a.[]", "a[", "a]", "a[0]", "a[]b", `a\`, `a\é`)
  expect parse(text) is none
}

test "only a star can stand between brackets" {
  expect parse(each("[*]", "a.[*]", "a[*", "a[**]", "a[sky]", "a[*]b")) is none
}

test "a path reads back, whatever its names hold" (first: Text, rest: List<Segment>) {
  path = [Segment.field(first)] + rest
  if path.has(:field("")) { return }
  expect parse(format(path)) == path
}

test "a path has only one spelling" (text: Text) {
  if parse(text) is some(path) { expect format(path) == text }
}
