// Puts things into words. A condition is shown in the form that the player types it.
import unicode/wrapping
import ./promises { Promise, Term }
import ./valley { Village }

pub const width = 80

// Puts a sentence after a label, and indents any further lines that it needs.
pub fn wrapped(label: Str, sentence: Str) -> Text {
  indent = label.size + 2
  rows = wrapping.at_spaces(sentence, F64(width - indent), word => F64(word.size))
  label + rows.join("\n" + " ".repeat(indent))
}

// Joins items as in "a, b and c".
pub fn listed(items: [Text]) -> Text {
  if items.size <= 1 { return items.join("") }
  "{items[..items.size - 1].join(", ")} and {items[items.size - 1]}"
}

pub fn names(villages: [Village]) -> Text { listed(villages.map(village => "{village.title}")) }

pub fn term(promise: Promise, wanted: Term) -> Text {
  who = if wanted.neighbors == promise.giver.neighbors() {
    "others"
  } else {
    names(wanted.neighbors)
  }

  verb = if wanted.neighbors.size == 1 { "gives" } else { "give" }
  place = match wanted.bridge {
    none => " in all"
    some(bridge) if bridge == promise.bridge => ""
    some(bridge) => " to {bridge.title}"
  }

  "{who} {verb} {wanted.ropes}{place}"
}

// `gap` goes before each "and" that joins two terms.
pub fn condition(promise: Promise, gap: Str = " ") -> Text {
  if promise.terms.is_empty() { return "with no condition" }
  "if {promise.terms.map(wanted => term(promise, wanted)).join("{gap}and ")}"
}
