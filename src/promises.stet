// Promises of rope, and the rule that decides which of them are called in.
//
// A set of promises is written as one Bool for each promise in a list.
import ./parts { is_part }
import ./valley { Bridge, Demand, Gift, Village }

// These neighbors must give this many ropes between them, to one bridge or, if none, in all.
pub data Term { neighbors: List<Village>, ropes: Demand, bridge: Bridge? }

// The condition is that every term is met, so a promise with no terms is unconditional.
pub data Promise { giver: Village, bridge: Bridge, ropes: Gift, terms: List<Term> = [] }

pub fn Promise.is_for(self, giver: Village, bridge: Bridge) -> Bool {
  @giver == giver and @bridge == bridge
}

// No village has two promises for the same bridge.
pub spec fn has_no_repeats(promises: [Promise]) -> Bool {
  every i in 0..promises.size {
    every j in 0..i {
      promises[j].giver != promises[i].giver or promises[j].bridge != promises[i].bridge
    }
  }
}

// `found` is the village's promise for that bridge, or none if it has none.
pub spec fn is_lookup(
  found: Promise?,
  promises: [Promise],
  giver: Village,
  bridge: Bridge,
) -> Bool {
  match found {
    some(it) => promises.has(it) and it.giver == giver and it.bridge == bridge
    none => every it in promises { it.giver != giver or it.bridge != bridge }
  }
}

// What one promise adds toward a term. A village can't meet its own condition.
spec fn share(promise: Promise, asker: Village, term: Term) -> Int {
  is_named = promise.giver != asker and term.neighbors.has(promise.giver)
  is_wanted = term.bridge is none or term.bridge == promise.bridge
  if is_named and is_wanted { promise.ropes } else { 0 }
}

// What the chosen promises among the first `count` add toward a term.
pub spec fn support(
  promises: [Promise],
  chosen: [Bool],
  asker: Village,
  term: Term,
  count: Int,
) -> Int {
  decreases count

  if count <= 0 { return 0 }
  before = support(promises, chosen, asker, term, count - 1)
  promise = promises.get(count - 1) else return before
  if chosen.get(count - 1) == true { before + share(promise, asker, term) } else { before }
}

pub spec fn is_supported(promise: Promise, promises: [Promise], chosen: [Bool]) -> Bool {
  every term in promise.terms {
    support(promises, chosen, promise.giver, term, promises.size) >= term.ropes
  }
}

// Every chosen promise has its condition met by the other chosen ones.
pub spec fn holds_together(promises: [Promise], chosen: [Bool]) -> Bool {
  chosen.size == promises.size and every i in 0..promises.size {
    if chosen[i] { is_supported(promises[i], promises, chosen) }
  }
}

pub spec fn is_within(part: [Bool], whole: [Bool]) -> Bool {
  part.size == whole.size and every i in 0..part.size {
    if part[i] { whole[i] }
  }
}

// No set that holds together has a promise that `chosen` lacks.
pub spec fn leaves_none_out(promises: [Promise], chosen: [Bool]) -> Bool {
  every other: List<Bool> {
    if holds_together(promises, other) { is_within(other, chosen) }
  }
}

// These promises meet one another's conditions, with no help from any other.
pub spec fn stands_alone(promises: [Promise]) -> Bool {
  every promise in promises {
    every term in promise.terms {
      promises.sum(other => share(other, promise.giver, term)) >= term.ropes
    }
  }
}

// A promise whose condition the largest set meets is in that set.
pub proof fn met_promise_is_chosen(promises: [Promise], chosen: [Bool], at: Int) {
  require holds_together(promises, chosen), leaves_none_out(promises, chosen)
  require 0 <= at < promises.size
  claim chosen[at] == is_supported(promises[at], promises, chosen)

  spec larger = chosen.with_item_at(at, true)

  // Adding that promise takes no support away from any other.
  prove every i in 0..promises.size {
    every term in promises[i].terms {
      support(promises, chosen, promises[i].giver, term, promises.size)
        <= support(promises, larger, promises[i].giver, term, promises.size)
    }
  }

  // So if its own condition is met, the larger set holds together.
  prove if is_supported(promises[at], promises, chosen) { holds_together(promises, larger) }

  // But no such set has a promise that the largest lacks.
  prove if holds_together(promises, larger) { is_within(larger, chosen) }
}

// Promises that stand alone are in the largest set, whatever other promises are there.
pub proof fn part_is_chosen(promises: [Promise], chosen: [Bool], part: [Promise]) {
  require leaves_none_out(promises, chosen), is_part(part, promises), stands_alone(part)
  claim every i in 0..promises.size {
    if part.has(promises[i]) { chosen.get(i) == true }
  }

  // As a set, they hold together.
  spec marks = promises.map(promise => part.has(promise))
  prove every promise in part {
    every term in promise.terms {
      support(promises, marks, promise.giver, term, promises.size) >= term.ropes
    }
  } by {
    support_is_sum(promises, marks, part, promise.giver, term, promises.size)
  }
}

// It doesn't matter whether a set is written as Bools or as a list of its promises.
proof fn support_is_sum(
  promises: [Promise],
  marks: [Bool],
  part: [Promise],
  asker: Village,
  term: Term,
  count: Int,
) {
  require 0 <= count <= promises.size and marks.size == promises.size
  require every i in 0..promises.size { marks[i] == part.has(promises[i]) }
  decreases count
  claim support(promises, marks, asker, term, count)
    == promises[..count]
      .filter(promise => part.has(promise))
      .sum(other => share(other, asker, term))

  if count > 0 {
    support_is_sum(promises, marks, part, asker, term, count - 1)
  }
}

// How many ropes the chosen promises give toward one of `asker`'s terms.
pub fn Term.ropes_given(self, asker: Village, promises: [Promise], chosen: [Bool]) -> Int {
  require chosen.size == promises.size
  claim result == support(promises, chosen, asker, self, promises.size)

  var total = 0
  for i, promise in promises {
    if not chosen[i] or promise.giver == asker { continue }
    if @bridge is some(bridge) and bridge != promise.bridge { continue }
    if @neighbors.has(promise.giver) { total += promise.ropes }
  }

  total
}

fn Promise.is_met(self, promises: [Promise], chosen: [Bool]) -> Bool {
  require chosen.size == promises.size
  claim result == is_supported(self, promises, chosen)

  @terms.all(term => term.ropes_given(@giver, promises, chosen) >= term.ropes)
}

// Returns the promises whose conditions the standing ones meet.
pub fn still_standing(promises: [Promise], standing: [Bool]) -> List<Bool> {
  require standing.size == promises.size
  claim result.size == promises.size
  claim every i in 0..promises.size {
    result[i] == (standing[i] and is_supported(promises[i], promises, standing))
  }

  List.filled_by(promises.size, i => standing[i] and promises[i].is_met(promises, standing))
}

// Returns the largest set of promises that support one another. It starts from all of them and
// lets the unmet ones fall away, since building up from none would miss promises in a circle.
pub fn call_in(promises: [Promise]) -> List<Bool> {
  claim holds_together(promises, result)
  claim leaves_none_out(promises, result)
  claim terminates

  var standing = List.filled(promises.size, true)
  loop {
    invariant standing.size == promises.size and leaves_none_out(promises, standing)
    decreases standing.count(is_standing => is_standing)

    next = still_standing(promises, standing)
    if next == standing { return standing }

    // Support only grows with a set, so a promise that falls here would fall in any smaller one.
    standing = next
  }
}

// The same set, as a list of its promises.
pub fn those_called_in(promises: [Promise]) -> List<Promise> {
  claim is_part(result, promises) and stands_alone(result)
  claim every part: List<Promise> {
    if is_part(part, promises) and stands_alone(part) {
      every promise in part { result.has(promise) }
    }
  }

  called = call_in(promises)
  found = promises.filter(promise => promise.is_met(promises, called))

  // They are just the chosen ones, so they meet one another's conditions and leave none out.
  prove every i in 0..promises.size { called[i] == found.has(promises[i]) } by {
    met_promise_is_chosen(promises, called, i)
  }

  prove every promise in found {
    every term in promise.terms {
      found.sum(other => share(other, promise.giver, term)) >= term.ropes
    }
  } by {
    support_is_sum(promises, called, found, promise.giver, term, promises.size)
  }

  prove every part: List<Promise> {
    if is_part(part, promises) and stands_alone(part) {
      every promise in part { found.has(promise) }
    }
  } by {
    part_is_chosen(promises, called, part)
  }

  found
}
