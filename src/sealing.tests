import random
import ./helpers { council_of }
import ./promises { Promise, Term, call_in }

// Returns none if the seal is accepted.
fn attempt(edit council: Council, named: [Bridge]) -> Refusal? {
  seal(edit council, :anqa, named) catch e { return e }
  none
}

fn refusal_of(lines: [(Village, Str)], named: [Bridge]) -> Refusal? {
  var council = council_of(lines)
  attempt(edit council, named)
}

// Salt takes 20 ropes, Wool 22, Maize 24 and Tin 18.
test "a deal is sealed once, and of two reasons or two bridges the first is given" {
  var council = council_of([(:anqa, "give 4 salt"), (:belu, "give 16 salt")])
  expect attempt(edit council, [:tin, :salt, :wool]) == :not_supplied(:wool)
  expect attempt(edit council, [:salt]) is none and council.board.sealed.size == 2
  expect attempt(edit council, [:wool, :salt]) == :sealed(:salt)
}

test "the player can't seal a deal that it has no part in" {
  expect refusal_of([(:belu, "give 16 salt"), (:eshi, "give 4 salt")], [:salt]) == :no_rope

  // Its promise is called in, but only because of a bridge that isn't supplied.
  expect refusal_of(
    [
      (:anqa, "give 1 salt if eshi gives 1 to tin"),
      (:belu, "give 16 salt"),
      (:eshi, "give 4 salt"),
      (:eshi, "give 1 tin"),
    ],
    [:salt],
  ) == :unsealable
}

test "rope that's already sealed doesn't make the player a party to another deal" {
  var council = council_of([
    (:anqa, "give 4 salt"),
    (:belu, "give 16 salt"),
    (:dorma, "give 16 tin"),
    (:eshi, "give 2 tin"),
  ])
  expect attempt(edit council, [:salt]) is none
  expect attempt(edit council, [:tin]) == :no_rope
}

test "the hint adds the earliest bridge that would do, though a later one would too" {
  lines: [(Village, Str); 6] = [
    (:anqa, "give 8 maize if belu gives 4 in all"),
    (:chaska, "give 16 maize"),
    (:belu, "give 4 salt"),
    (:dorma, "give 16 salt"),
    (:belu, "give 4 tin"),
    (:eshi, "give 16 tin"),
  ]
  expect refusal_of(lines, [:maize]) == :leans_on([:salt, :maize])
  expect refusal_of(lines, [:maize, :tin]) is none
}

// The rest of this file compares sealing with a model, which follows NOTES.md's rules on what's
// sealed and why a seal is refused. It works on plain lists, and must stay apart from sealing.stet.

fn called_of(promises: [Promise]) -> List<Promise> {
  called = call_in(promises)
  List.filled_by(promises.size, i => i).filter(i => called[i]).map(i => promises[i])
}

fn supplies(council: Council, called: [Promise], bridge: Bridge) -> Bool {
  called.filter(it => it.bridge == bridge).sum(it => it.ropes) >= council.costs[Int(bridge)]
}

// All that would be sealed afterwards, or none if the deal doesn't stand alone.
fn model_deal(council: Council, named: [Bridge]) -> List<Promise>? {
  sealed = council.board.sealed
  if sealed.any(it => named.has(it.bridge)) { return none }
  called = called_of(council.board.promises.filter(it => named.has(it.bridge) or sealed.has(it)))
  is_party = called.any(it => it.giver == :anqa and not sealed.has(it))
  if is_party and named.all(bridge => supplies(council, called, bridge)) { called } else { none }
}

fn bridges_in(bits: Int) -> List<Bridge> { Bridge.all.filter(it => ((bits >> Int(it)) & 1) == 1) }

fn model_refusal(council: Council, named: [Bridge]) -> Refusal {
  called = called_of(council.board.promises)
  for bridge in named {
    if council.board.sealed.any(it => it.bridge == bridge) { return :sealed(bridge) }
  }

  for bridge in named {
    if not supplies(council, called, bridge) { return :not_supplied(bridge) }
  }

  if not called.any(it => it.giver == :anqa and named.has(it.bridge)) { return :no_rope }
  accepted = List
    .filled_by(16, bits => bridges_in(bits))
    .filter(wider => named.all(it => wider.has(it)) and model_deal(council, wider) is not none)
  best =
    accepted.min_by(wider => (wider.size, wider.filter(it => not named.has(it)).map(it => Int(it))))
  if best is some(wider) { :leans_on(wider) } else { :unsealable }
}

// Nearly all the rope is promised and the bridges are cheap, so that several are often supplied.
fn draw_council(edit rng: random.Rng) -> Council {
  var council = Council { costs: [17; 4] }
  for bridge in Bridge.all {
    for giver in Village.all {
      var promise = Promise { giver, bridge, ropes: 3 + rng.below(4) }
      if rng.below(4) == 0 {
        neighbors: List<Village> = [giver.neighbors()[rng.below(4)]]
        ropes = 1 + rng.below(5)
        promise.terms.push(Term { neighbors, ropes, bridge: Bridge.all.get(rng.below(6)) })
      }

      if rng.below(10) > 0 {
        council.board.post(promise) catch _ {}
      }
    }
  }

  council
}

test "every seal is accepted or refused as the model says, and a refusal changes nothing" {
  set_time_limit(120s)
  var seen = Set<Text>()
  for seed in 0..u64(1500) {
    var rng = random.new(seed)
    var council = draw_council(edit rng)
    for _ in 0..6 {
      named = bridges_in(if rng.below(3) > 0 { 1 << rng.below(4) } else { 1 + rng.below(15) })
      before = copy council
      answer = attempt(edit council, named.reversed())
      if model_deal(before, named) is some(deal) {
        expect answer is none and council.board.sealed == deal
        expect council.board.promises == before.board.promises
      } else {
        expect answer == model_refusal(before, named) and council == before
      }

      seen.add(match answer {
        none => if before.board.sealed.is_empty() { "first seal" } else { "later seal" }
        some(:sealed(_)) => "sealed"
        some(:not_supplied(_)) => "not supplied"
        some(:no_rope) => "no rope"
        some(:leans_on(wider)) => if wider.size == named.size + 1 {
          "one more"
        } else {
          "several more"
        }
        some(:unsealable) => "unsealable"
      })
    }
  }

  expect seen.size == 8
}
