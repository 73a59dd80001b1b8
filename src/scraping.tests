// Helpers for reading the SVG files back.

pub fn between(text: Str, before: Str, after: Str) -> Str {
  (_, some(rest)) = text.cut_text(before) else panic("expected {before}")
  rest.cut_text(after).0
}

pub fn to_number(text: Str) -> F64 { text.to_float() else panic("expected a number") }

pub fn attribute(tag: Str, name: Str) -> F64 { to_number(between(tag, " {name}=\"", "\"")) }
