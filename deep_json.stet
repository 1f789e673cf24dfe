// Finds JSON that's too deep to read. Stet writes a `json.Tree` of any depth as bytes, and doesn't
// say why it then can't read them.
import bytes
import json

// Whether a value in Stet's binary format holds JSON that's nested more deeply than a Tree is read.
pub fn is_in(encoded: [u8]) -> Bool {
  value = bytes.Tree.read(encoded) else return false
  is_in_value(value) catch TooDeep(_) { true }
}

fn is_in_value(value: bytes.Tree) -> Bool {
  max_depth 1000  // This is as deep as `bytes.Tree.read` goes.

  if value.json_text() is some(text) { return is_too_deep(text) }

  match value {
    :list(values) | :case(_, values) => values.any(inner => is_in_value(inner))
    :record(fields) => fields.any(field => is_in_value(field.1))
    :int(_) | :large(_) | :f32(_) | :f64(_) | :raw(_) | :absent => false
  }
}

fn is_too_deep(text: Str) -> Bool {
  _ = json.parse_with(text, json.Options {}) catch error { return error.cause is :too_deep }
  false
}
