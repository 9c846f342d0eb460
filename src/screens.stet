// The text that's shown during the talks. It's made from what's public and the player's own needs.
import ./council { Council, rounds }
import ./settlement { Settlement }
import ./valley { Bridge, Needs, Village, stock }
import ./wording

pub fn board(council: Council, player: Village, needs: Needs) -> Text {
  outcome = council.settlement()
  last = if council.round == rounds { ", the last" } else { "" }
  var lines: List<Text> = ["=== Round {council.round} of {rounds}{last} ===", ""]
  for bridge in Bridge.all {
    lines.push(heading(outcome, bridge, needs))
    lines.append(promise_rows(outcome, bridge, player))
    lines.push("")
  }

  lines.push(standing(outcome, player, needs))
  lines.join("\n")
}

fn heading(outcome: Settlement, bridge: Bridge, needs: Needs) -> Text {
  cost = outcome.cost(bridge)
  supplied = outcome.supplied(bridge)
  offered = outcome.offered(bridge)

  // The span has one mark for each rope that the bridge takes, so spare rope isn't drawn.
  woven = min(supplied, cost)
  waiting = min(offered, cost) - woven
  span = "=".repeat(woven) + "-".repeat(waiting) + " ".repeat(cost - woven - waiting)
  state = if outcome.is_built(bridge) { "SUPPLIED" } else { "{offered} offered" }
  """
    {bridge.title} bridge, worth {needs[Int(bridge)]} to you
      |{span}| {supplied} of {cost} called in, {state}
    """
}

fn promise_rows(outcome: Settlement, bridge: Bridge, player: Village) -> List<Text> {
  var rows = List<Text>()
  for village in Village.all {
    promise = outcome.promise(village, bridge) else continue
    state = if outcome.is_called(village, bridge) { "called " } else { "waiting" }
    name = if village == player { "You" } else { village.title }
    ropes = "{promise.ropes}".pad_start(2)
    rows.push("  {state}  {name.pad_end(6)} {ropes} {wording.condition(promise)}")
  }

  rows
}

pub fn standing(outcome: Settlement, player: Village, needs: Needs) -> Text {
  promised = outcome.promises.filter(promise => promise.giver == player).sum(it => it.ropes)
  score =
    "{outcome.trade(needs)} trade - {outcome.owed(player)} labor = {outcome.score(player, needs)}"
  "You've promised {promised} of your {stock} ropes. As things stand: {score}."
}

// Tells what one village's move did to the bridges and to everyone else's promises.
pub fn ripples(before: Settlement, after: Settlement, mover: Village) -> List<Text> {
  var lines = List<Text>()
  for bridge in Bridge.all {
    triggered = mover.neighbors()
      .filter(village => after.is_called(village, bridge) and not before.is_called(village, bridge))
    unraveled = mover.neighbors()
      .filter(village => before.is_called(village, bridge) and not after.is_called(village, bridge))
    var news = List<Text>()
    if not triggered.is_empty() { news.push("That triggers {wording.names(triggered)}.") }
    if not unraveled.is_empty() { news.push("That unravels {wording.names(unraveled)}.") }
    if after.is_built(bridge) != before.is_built(bridge) {
      news.push(if after.is_built(bridge) { "It's supplied!" } else { "It falls short!" })
    }

    if not news.is_empty() { lines.push("  * {bridge.title}: {news.join(" ")}") }
  }

  lines
}
