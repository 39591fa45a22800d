// Reads and writes paths such as "window.width" and "layers[].name".
//
// A dot separates names, [] stands for every item of a list, and [*] for every entry of a map. A
// backslash makes the next character part of the name, so `editor\.font` is a single name.

pub type Segment = field(Text) | items | entries

const special = ascii_set(`.[]\`)

// Returns none if the text isn't a path. A path starts with a name, and no name is empty.
pub fn parse(text: Str) -> List<Segment>? {
  var path = List<Segment>(), name = "", rest = text
  loop {
    end = rest.find_in(special) else rest.size
    name.add(rest[..end])
    rest = rest[end..]
    if rest.strip_prefix(`\`) is some(escaped) {
      if not special.has(try escaped.get(0)) { return none }
      name.add(escaped[..1])
      rest = escaped[1..]
      continue
    }

    if name.is_empty() { return none }
    path.push(:field(replace(edit name, "")))
    while rest.starts_with("[") {
      path.push(if rest.starts_with("[]") { :items } else { :entries })
      rest = try (rest.strip_prefix("[]") else rest.strip_prefix("[*]"))
    }

    if rest.is_empty() { return path }
    rest = try rest.strip_prefix(".")
  }
}

pub fn format(path: [Segment]) -> Text {
  var text = ""
  for at, segment in path {
    match segment {
      :field(name) => text.add(if at == 0 { escape(name) } else { ".{escape(name)}" })
      :items => text.add("[]")
      :entries => text.add("[*]")
    }
  }

  text
}

pub fn escape(name: Str) -> Text {
  name.replace(`\`, `\\`).replace(".", `\.`).replace("[", `\[`).replace("]", `\]`)
}
