// Explains why a bridge's promises are waiting, by telling the order in which they fall away.
import ./promises { Promise, still_standing }
import ./settlement { Settlement }
import ./valley { Bridge }
import ./wording

pub fn explain(outcome: Settlement, bridge: Bridge) -> Text {
  var lines = List<Text>()
  for i, wave in waves(outcome.promises, bridge) {
    if i == 0 {
      lines.push("Start with every promise on the board, and let the unmet ones fall.")
    }

    for j, reason in wave {
      label = if j == 0 { "{i + 1}." } else { "" }
      lines.push(wording.wrapped("  {label.pad_end(2)} ", reason))
    }
  }

  if lines.is_empty() { lines.push("No promise for {bridge.title} is waiting.") }
  lines.push(
    "That leaves {outcome.supplied(bridge)} of the {outcome.cost(bridge)} ropes for {bridge.title}."
  )
  lines.join("\n")
}

// The reasons for which the bridge's promises fall, grouped by those that fall at the same time.
fn waves(promises: [Promise], bridge: Bridge) -> List<List<Text>> {
  var found = List<List<Text>>(), standing = List.filled(promises.size, true)
  loop {
    next = still_standing(promises, standing)
    if next == standing { return found }
    var wave = List<Text>()
    for i, promise in promises {
      if promise.bridge == bridge and standing[i] and not next[i] {
        wave.push(shortfall(promise, promises, standing))
      }
    }

    if not wave.is_empty() { found.push(wave) }
    standing = next
  }
}

fn shortfall(promise: Promise, promises: [Promise], standing: [Bool]) -> Text {
  require standing.size == promises.size

  unmet = promise.terms.filter_map(term => {
    short = term.ropes - term.ropes_given(promise.giver, promises, standing)
    if short > 0 { "\"{wording.term(promise, term)}\" is {short} short" } else { none }
  })

  "{promise.giver.title}'s {promise.ropes} falls: {wording.listed(unmet)}."
}
