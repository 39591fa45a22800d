// What an author declares, and why a declaration can be refused.
import json

// What a field holds. The first three hold any JSON value, which steps carry along unopened.
pub type Shape =
  | required
  | optional            // A document may leave it out, and then it stays out.
  | default(json.Tree)  // A document may leave it out, and then it gets this value.
  | object(List<(Text, Shape)>)
  | list(Shape)

pub type Reason = empty_name | already_exists(Text) | optional_item

Reason is Shown {
  fn text(self) -> Text {
    match self {
      :empty_name => "a field's name can't be empty"
      :already_exists(name) => "there is already a field named {json.quote(name)}"
      :optional_item => "a list's items can't be optional"
    }
  }
}
