// The text of the talks. It's made from what's public and the player's own needs. The answer to
// `why` is in reasons.stet, the complaint at a misread line in commands.stet, and the last screen
// in ending.stet.
import ./board { Board }
import ./council { Council, rounds }
import ./promises { Promise }
import ./sealing { Refusal }
import ./settlement { Settlement }
import ./valley { Bridge, Needs, Village, stock }
import ./wording

const rules = """
  Five villages must renew four grass bridges, and you speak for Anqa. Each
  village has {stock} ropes, and its own secret need for each crossing.

  For {rounds} rounds, the villages take turns to post and revise promises. Then the
  largest set of promises that meet one another's conditions is called in, and
  each bridge that's fully supplied is built.

  You score the worth of every built bridge, whoever paid for it, minus 1 labor
  for each of your ropes that's called in, even if its bridge falls short.
  The best score wins, but if no bridge is built, nobody does.
  """

const usage = """
  give 3 to salt                               promise rope, with no condition
  give 6 to salt if others give the rest       pay only if the bridge is built
  give 6 to salt if belu and chaska give 10    name the neighbors you count on
  give 2 to tin if eshi gives 5 to wool        trade one bridge for another
  give 2 to tin if eshi gives 9 in all         count rope for any bridge
  withdraw salt                                take a promise back
  undo                                         take back your last move
  seal salt                                    shake hands on a supplied bridge
  why salt                                     see why its promises are waiting
  done                                         end your turn
  board, help, quit

  Join conditions with "and". A new promise for a bridge replaces your old one,
  and you can try as many as you like before you type done. On each bridge's
  span, = is rope that would be called in now, and - is rope that's waiting.
  Sealing a bridge makes its promises final, yours included.
  """

pub fn help() -> Text { "{rules}\n\n{usage}" }

pub fn farewell() -> Text { "You leave the council, and nothing is settled." }

pub fn round_title(council: Council, player: Village) -> Text {
  last = if council.round == rounds { ", the last" } else { "" }
  order = council.speakers.map(it => if it == player { "you" } else { "{it.title}" }).join(", ")
  "=== Round {council.round} of {rounds}{last} ===  Turns: {order}"
}

pub fn prompt(council: Council) -> Text {
  turn = if council.round == rounds { "Your LAST turn" } else { "Your turn" }
  "{turn}: give, withdraw, seal, why, board or done?"
}

// The board

pub fn board(council: Council, player: Village, needs: Needs) -> Text {
  outcome = council.settlement()
  var lines = List<Text>()
  for bridge in Bridge.all {
    lines.push(heading(outcome, bridge, needs, council.board.is_sealed(bridge)))
    lines.append(promise_rows(outcome, council.board.sealed, bridge, player))
    lines.push("")
  }

  lines.push(score_line(outcome, player, needs))
  lines.join("\n")
}

fn heading(outcome: Settlement, bridge: Bridge, needs: Needs, is_sealed: Bool) -> Text {
  cost = outcome.cost(bridge)
  supplied = outcome.supplied(bridge)
  offered = outcome.offered(bridge)

  // The span has one mark for each rope that the bridge takes, so spare rope isn't drawn.
  woven = min(supplied, cost)
  waiting = min(offered, cost) - woven
  span = "=".repeat(woven) + "-".repeat(waiting) + " ".repeat(cost - woven - waiting)
  state = if is_sealed {
    "SEALED"
  } else if outcome.is_built(bridge) {
    "SUPPLIED"
  } else {
    "{offered} offered"
  }

  """
    {bridge.title} bridge, worth {needs[Int(bridge)]} to you
      |{span}| {supplied} of {cost} called in, {state}
    """
}

fn promise_rows(
  outcome: Settlement,
  sealed: [Promise],
  bridge: Bridge,
  player: Village,
) -> List<Text> {
  var rows = List<Text>()
  for village in Village.all {
    promise = outcome.promise(village, bridge) else continue
    state = if sealed.has(promise) {
      "sealed "
    } else if outcome.is_called(village, bridge) {
      "called "
    } else {
      "waiting"
    }

    name = if village == player { "You" } else { village.title }
    ropes = "{promise.ropes}".pad_start(2)
    start = "  {state}  {name.pad_end(6)} {ropes} "
    row = start + wording.condition(promise)

    // A long condition gets a line for each of its terms.
    rows.push(
      if row.size <= wording.width {
        row
      } else {
        start + wording.condition(promise, gap: "\n" + " ".repeat(start.size))
      }
    )
  }

  rows
}

fn score_line(outcome: Settlement, player: Village, needs: Needs) -> Text {
  promised = outcome.promises.filter(promise => promise.giver == player).sum(it => it.ropes)
  score =
    "{outcome.trade(needs)} trade - {outcome.owed(player)} labor = {outcome.score(player, needs)}"
  "You've promised {promised} of your {stock} ropes. As things stand: {score}."
}

// Replies to a command that's accepted

// The reply to `give` or `withdraw`. It needn't look for spare rope, since `give` is refused at a
// sealed bridge and `withdraw` leaves no promise.
pub fn move_reply(
  before: Settlement,
  after: Settlement,
  player: Village,
  needs: Needs,
  moved: Bridge,
) -> Text {
  claim if after.promise(player, moved) is some(it) { result.starts_with(receipt(after, it)) }
  claim every line in own_ripples(before, after, player, moved) { result.contains(line) }

  var lines = aftermath(before, after, player, moved)
  lines.push(score_line(after, player, needs))
  lines.join("\n")
}

// Unlike `give`, `undo` can put a promise on a sealed bridge, so it has to warn of spare rope.
pub fn undo_reply(
  before: Settlement,
  council: Council,
  player: Village,
  needs: Needs,
  moved: Bridge,
) -> Text {
  claim every line in own_ripples(before, council.settlement(), player, moved) {
    result.contains(line)
  }

  claim tells_of_spare_rope(result, council.board, player, moved)

  after = council.settlement()
  var lines: List<Text> = ["You take back your last move for {moved.title}."]
  lines.append(aftermath(before, after, player, moved))
  lines.append(closing_lines(council.board, after, player, needs, [moved]))
  lines.join("\n")
}

pub fn seal_reply(council: Council, player: Village, needs: Needs, bridges: [Bridge]) -> Text {
  claim every bridge in bridges { tells_of_spare_rope(result, council.board, player, bridge) }

  var lines = bridges.map(bridge => handshake(council, bridge, player))
  lines.append(closing_lines(council.board, council.settlement(), player, needs, bridges))
  lines.join("\n")
}

// Tells what came of a change to the player's promise for one bridge.
fn aftermath(before: Settlement, after: Settlement, player: Village, moved: Bridge) -> List<Text> {
  var lines = List<Text>()
  if after.promise(player, moved) is some(promise) { lines.push(receipt(after, promise)) }
  lines.append(ripples(before, after, player))
  lines.append(own_ripples(before, after, player, moved))
  lines
}

// Tells the player what became of the promise that was just posted.
pub fn receipt(outcome: Settlement, promise: Promise) -> Text {
  state = if outcome.is_called(promise.giver, promise.bridge) {
    "would be called in"
  } else {
    "is waiting"
  }

  "Your promise of {promise.ropes} to {promise.bridge.title} {state}."
}

// Tells what the player's move for one bridge did to its own promises for the others.
pub fn own_ripples(
  before: Settlement,
  after: Settlement,
  player: Village,
  moved: Bridge,
) -> List<Text> {
  // Each of those promises that changed gets its line.
  claim every bridge: Bridge {
    spec was_called = before.is_called(player, bridge)
    if bridge != moved and after.promise(player, bridge) is some(promise) {
      if after.is_called(player, bridge) and not was_called {
        result.has("Your promise of {promise.ropes} to {bridge.title} would now be called in.")
      } else if was_called and not after.is_called(player, bridge) {
        result.has("Your promise of {promise.ropes} to {bridge.title} is now waiting.")
      }
    }
  }

  // And there are no more lines than promises that changed.
  claim result.size == Bridge.all.count(bridge => {
    bridge != moved
      and after.promise(player, bridge) is not none
      and before.is_called(player, bridge) != after.is_called(player, bridge)
  })

  Bridge.all.filter_map(bridge => {
    is_called = after.is_called(player, bridge)
    if bridge == moved or is_called == before.is_called(player, bridge) { return none }
    promise = try after.promise(player, bridge)
    if is_called {
      "Your promise of {promise.ropes} to {bridge.title} would now be called in."
    } else {
      "Your promise of {promise.ropes} to {bridge.title} is now waiting."
    }
  })
}

// Lists a bridge's sealed promises.
fn handshake(council: Council, bridge: Bridge, player: Village) -> Text {
  shares = Village.all.filter_map(village => {
    promise = try council.board.sealed_promise(village, bridge)
    "{if village == player { "you" } else { village.title }} {promise.ropes}"
  })

  "{bridge.title} is now sealed: {wording.listed(shares)}."
}

// Warns of any spare rope on these bridges, and then gives the score. Spare rope is an unsealed
// promise of the player's for a sealed bridge.
fn closing_lines(
  board: Board,
  outcome: Settlement,
  player: Village,
  needs: Needs,
  bridges: [Bridge],
) -> List<Text> {
  var lines = bridges.filter_map(bridge => {
    promise = try board.promise(player, bridge)
    if not board.is_sealed(bridge) or board.sealed.has(promise) { return none }
    name = bridge.title
    "Your promise of {promise.ropes} to {name} isn't sealed. {name} will be built without it."
  })

  lines.push(score_line(outcome, player, needs))
  lines
}

// The warning is written out again here, so that a slip in `closing_lines` is caught.
pub spec fn tells_of_spare_rope(reply: Str, board: Board, player: Village, bridge: Bridge) -> Bool {
  name = bridge.title
  promise = board.promise(player, bridge) else return true
  if not board.is_sealed(bridge) or board.sealed.has(promise) { return true }
  reply.contains(
    "Your promise of {promise.ropes} to {name} isn't sealed. {name} will be built without it."
  )
}

// Replies to a command that's refused

pub fn already_sealed(bridge: Bridge) -> Text { "{bridge.title} is sealed." }

pub fn not_enough_rope(free: Int) -> Text {
  "You have only {free.with_noun("rope")} free. Lower or withdraw another promise."
}

pub fn no_promise(bridge: Bridge) -> Text { "You have no promise for {bridge.title}." }

pub fn nothing_to_undo() -> Text { "Nothing to undo." }

pub fn undo_stopped_by_seal(bridge: Bridge) -> Text {
  "You can't undo your move for {bridge.title}, which is sealed, or any before it."
}

pub fn seal_refusal(reason: Refusal) -> Text {
  match reason {
    :sealed(bridge) => already_sealed(bridge)
    :not_supplied(bridge) => "{bridge.title} isn't supplied."
    :no_rope => "You have no rope called in for that."
    :leans_on(bridges) => {
      "That leans on other bridges. Try: seal {wording.listed(bridges.map(it => "{it.name}"))}"
    }
    :unsealable => "That leans on rope that can't be sealed."
  }
}

// A computer village's turn

// Tells of a computer village's turn.
pub fn turn(before: Settlement, after: Settlement, village: Village) -> List<Text> {
  [revision(before, after, village)] + ripples(before, after, village)
}

table Change | verb: Str {
  offers     | "offers"
  raises     | "raises"
  cuts       | "cuts"
  withdraws  | "withdraws from"
  rewords    | "changes its terms for"
}

// Tells how a computer village changed its promises.
fn revision(before: Settlement, after: Settlement, village: Village) -> Text {
  clauses = Change.all.filter_map(kind => {
    items = Bridge.all.filter_map(bridge => {
      (found, item) =
        try change(before.promise(village, bridge), after.promise(village, bridge), bridge)
      if found == kind { item } else { none }
    })

    if items.is_empty() { none } else { "{kind.verb} {wording.listed(items)}" }
  })

  if clauses.is_empty() { return "{village.title} stands firm." }
  wording.wrapped("", "{village.title} {clauses.join("; ")}.")
}

fn change(before: Promise?, after: Promise?, bridge: Bridge) -> (Change, Text)? {
  if before == after { return none }
  now = after else return (:withdraws, "{bridge.title}")
  was = before else return (:offers, "{now.ropes} to {bridge.title}")
  if now.ropes == was.ropes { return (:rewords, "{bridge.title}") }
  (if now.ropes > was.ropes { :raises } else { :cuts }, "{bridge.title} to {now.ropes}")
}

// Tells what the change in one village's promises did to the bridges and to everyone else's
// promises.
fn ripples(before: Settlement, after: Settlement, actor: Village) -> List<Text> {
  var lines = List<Text>()
  for bridge in Bridge.all {
    triggered = actor.neighbors()
      .filter(village => after.is_called(village, bridge) and not before.is_called(village, bridge))
    unraveled = actor.neighbors()
      .filter(village => before.is_called(village, bridge) and not after.is_called(village, bridge))
    var news = List<Text>()
    if not triggered.is_empty() { news.push("That triggers {wording.names(triggered)}.") }
    if not unraveled.is_empty() { news.push("That unravels {wording.names(unraveled)}.") }
    if after.is_built(bridge) != before.is_built(bridge) {
      news.push(if after.is_built(bridge) { "It's supplied!" } else { "It falls short!" })
    }

    if not news.is_empty() {
      lines.push(wording.wrapped("  * ", "{bridge.title}: {news.join(" ")}"))
    }
  }

  lines
}
