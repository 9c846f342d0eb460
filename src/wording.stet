// Puts promises into words, in the form that the player types them.
import ./promises { Promise, Term }
import ./valley { Village }

// Joins items as in "a, b and c".
pub fn listed(items: [Text]) -> Text {
  if items.size <= 1 { return items.join("") }
  "{items[..items.size - 1].join(", ")} and {items[items.size - 1]}"
}

pub fn names(villages: [Village]) -> Text { listed(villages.map(village => "{village.title}")) }

pub fn term(promise: Promise, wanted: Term) -> Text {
  who = if wanted.neighbors == promise.giver.neighbors() {
    "others"
  } else {
    names(wanted.neighbors)
  }

  verb = if wanted.neighbors.size == 1 { "gives" } else { "give" }
  place = match wanted.bridge {
    none => " in all"
    some(bridge) if bridge == promise.bridge => ""
    some(bridge) => " to {bridge.title}"
  }

  "{who} {verb} {wanted.ropes}{place}"
}

pub fn condition(promise: Promise) -> Text {
  if promise.terms.is_empty() { return "with no condition" }
  "if {promise.terms.map(wanted => term(promise, wanted)).join(" and ")}"
}
