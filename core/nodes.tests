import json { Sample }

test "a shape comes back with its fields sorted by name" {
  shape = Shape.object([("b", :list(:required)), ("a", :optional)])
  expect from_shape(shape).shape() == :object([("a", :optional), ("b", :list(:required))])
}

test "any JSON value can be a default" (sample: Sample) {
  shape = Shape.default(sample.tree())
  expect from_shape(shape).shape() == shape
}

test "a default can be deeply nested" {
  var value = json.Tree.null
  for _ in 0..300 { value = :list([value]) }
  expect from_shape(:default(value)).shape() == :default(value)
}

expect from_shape(:object([("a", :required), ("a", :optional)])) fails :already_exists("a")
expect from_shape(:object([("", :required)])) fails :empty_name
expect from_shape(:list(:list(:optional))) fails :optional_item
