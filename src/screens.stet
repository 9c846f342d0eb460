// The text that's shown during the talks. It's made from what's public and the player's own needs.
import ./council { Council, rounds }
import ./promises { Promise }
import ./settlement { Settlement }
import ./valley { Bridge, Needs, Village, stock }
import ./wording

pub fn round_title(council: Council) -> Text {
  last = if council.round == rounds { ", the last" } else { "" }
  "=== Round {council.round} of {rounds}{last} ==="
}

pub fn prompt(council: Council, player: Village) -> Text {
  seat = council.speakers.find(player) else panic("every village has a turn")
  later = council.speakers[seat + 1..]
  turn = if council.round == rounds { "Your last turn" } else { "Your turn" }
  order = match later.size {
    0 => "Nobody speaks after you"
    1 => "{wording.names(later)} speaks after you"
    else => "{wording.names(later)} speak after you"
  }

  "{turn}. {order}. Give, withdraw or done?"
}

pub fn board(council: Council, player: Village, needs: Needs) -> Text {
  outcome = council.settlement()
  var lines = List<Text>()
  for bridge in Bridge.all {
    lines.push(heading(outcome, bridge, needs))
    lines.append(promise_rows(outcome, bridge, player))
    lines.push("")
  }

  lines.push(standing(outcome, player, needs))
  lines.join("\n")
}

fn heading(outcome: Settlement, bridge: Bridge, needs: Needs) -> Text {
  cost = outcome.cost(bridge)
  supplied = outcome.supplied(bridge)
  offered = outcome.offered(bridge)

  // The span has one mark for each rope that the bridge takes, so spare rope isn't drawn.
  woven = min(supplied, cost)
  waiting = min(offered, cost) - woven
  span = "=".repeat(woven) + "-".repeat(waiting) + " ".repeat(cost - woven - waiting)
  state = if outcome.is_built(bridge) { "SUPPLIED" } else { "{offered} offered" }
  """
    {bridge.title} bridge, worth {needs[Int(bridge)]} to you
      |{span}| {supplied} of {cost} called in, {state}
    """
}

fn promise_rows(outcome: Settlement, bridge: Bridge, player: Village) -> List<Text> {
  var rows = List<Text>()
  for village in Village.all {
    promise = outcome.promise(village, bridge) else continue
    state = if outcome.is_called(village, bridge) { "called " } else { "waiting" }
    name = if village == player { "You" } else { village.title }
    ropes = "{promise.ropes}".pad_start(2)
    rows.push("  {state}  {name.pad_end(6)} {ropes} {wording.condition(promise)}")
  }

  rows
}

pub fn standing(outcome: Settlement, player: Village, needs: Needs) -> Text {
  promised = outcome.promises.filter(promise => promise.giver == player).sum(it => it.ropes)
  score =
    "{outcome.trade(needs)} trade - {outcome.owed(player)} labor = {outcome.score(player, needs)}"
  "You've promised {promised} of your {stock} ropes. As things stand: {score}."
}

// Tells how a computer village changed its promises.
pub fn move(before: Settlement, after: Settlement, mover: Village) -> Text {
  changes = Bridge.all.filter_map(bridge => {
    change(before.promise(mover, bridge), after.promise(mover, bridge), bridge)
  })

  if changes.is_empty() {
    "{mover.title} stands firm."
  } else {
    "{mover.title} {wording.listed(changes)}."
  }
}

fn change(before: Promise?, after: Promise?, bridge: Bridge) -> Text? {
  if before == after { return none }
  now = after else return "withdraws from {bridge.title}"
  was = before else return "offers {now.ropes} to {bridge.title}"
  if now.ropes > was.ropes { return "raises {bridge.title} to {now.ropes}" }
  if now.ropes < was.ropes { return "cuts {bridge.title} to {now.ropes}" }
  "rewords {bridge.title}"
}

// Tells what one village's move did to the bridges and to everyone else's promises.
pub fn ripples(before: Settlement, after: Settlement, mover: Village) -> List<Text> {
  var lines = List<Text>()
  for bridge in Bridge.all {
    triggered = mover.neighbors()
      .filter(village => after.is_called(village, bridge) and not before.is_called(village, bridge))
    unraveled = mover.neighbors()
      .filter(village => before.is_called(village, bridge) and not after.is_called(village, bridge))
    var news = List<Text>()
    if not triggered.is_empty() { news.push("That triggers {wording.names(triggered)}.") }
    if not unraveled.is_empty() { news.push("That unravels {wording.names(unraveled)}.") }
    if after.is_built(bridge) != before.is_built(bridge) {
      news.push(if after.is_built(bridge) { "It's supplied!" } else { "It falls short!" })
    }

    if not news.is_empty() { lines.push("  * {bridge.title}: {news.join(" ")}") }
  }

  lines
}
