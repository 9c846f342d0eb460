// When the player may make a deal final, and if not, why not.
import ./board { bridge_total }
import ./council { Council }
import ./valley { Bridge, Village, bridge_sets }

// In the order in which they're looked for. `leans_on` lists all the bridges that would have to be
// named.
pub type Refusal =
  | sealed(Bridge)
  | not_supplied(Bridge)
  | no_rope
  | leans_on(List<Bridge>)
  | unsealable

pub spec fn are_seals_supplied(council: Council) -> Bool {
  every bridge: Bridge {
    if council.board.is_sealed(bridge) {
      bridge_total(council.board.sealed, bridge) >= council.costs[Int(bridge)]
    }
  }
}

// Seals the deal for these bridges, or fails with the first reason why it can't.
pub fn seal(edit council: Council, player: Village, named: [Bridge]) {
  claim fails == not is_acceptable(old council, player, named)
  claim if fails { identical(council, old council) }

  // Nothing changes but what's sealed, and what was sealed stays so.
  claim identical(council, Council { ..old council, board: council.board })
  claim council.board.promises == (old council).board.promises
  claim every promise in (old council).board.sealed { council.board.sealed.has(promise) }

  // Just the named bridges become sealed, and their sealed rope supplies them.
  claim if succeeds {
    every bridge: Bridge {
      council.board.is_sealed(bridge)
        == (named.has(bridge) or (old council).board.is_sealed(bridge))
    }
  }

  claim if are_seals_supplied(old council) { are_seals_supplied(council) }

  // The player can't bind its neighbors without binding itself.
  claim if succeeds {
    any promise in council.board.sealed {
      promise.giver == player and not (old council).board.sealed.has(promise)
    }
  }

  if not is_acceptable(council, player, named) { fail refusal(council, player, named) }
  council.board.seal(named)
}

// A deal has to supply its bridges by itself, and the player has to be a party to it.
pub fn is_acceptable(council: Council, player: Village, named: [Bridge]) -> Bool {
  if named.any(bridge => council.board.is_sealed(bridge)) { return false }
  var board = council.board
  board.seal(named)
  named.all(bridge => board.sealed_ropes(bridge) >= council.costs[Int(bridge)])
    and named.any(bridge => board.sealed_promise(player, bridge) is not none)
}

fn refusal(council: Council, player: Village, named: [Bridge]) -> Refusal {
  // A hint keeps the bridges that were named, and taking it always works.
  claim if result is :leans_on(wider) {
    is_acceptable(council, player, wider) and every bridge in named { wider.has(bridge) }
  }

  if Bridge.all.first_where(it => named.has(it) and council.board.is_sealed(it)) is some(bridge) {
    return :sealed(bridge)
  }

  outcome = council.settlement()
  if Bridge.all.first_where(it => named.has(it) and not outcome.is_built(it)) is some(bridge) {
    return :not_supplied(bridge)
  }

  if not named.any(bridge => outcome.is_called(player, bridge)) { return :no_rope }

  // The hint adds the fewest bridges, and on a tie the earliest. `bridge_sets` goes by size and
  // then by the last bridge, which comes to the same since there are at most three to choose from.
  for wider in bridge_sets() {
    if named.all(bridge => wider.has(bridge)) and is_acceptable(council, player, wider) {
      return :leans_on(wider)
    }
  }

  :unsealable
}
