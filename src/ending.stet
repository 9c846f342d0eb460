// The last screen, which is the only one that shows every village's needs.
import unicode
import ./rivals { Rival }
import ./settlement { Settlement }
import ./valley { Bridge, Needs, Village }
import ./wording

pub fn screen(outcome: Settlement, player: Village, needs: [Needs; 5], rivals: [Rival]) -> Text {
  // The last words are that nobody wins just when no bridge is built.
  claim result.ends_with("No bridge is built, and nobody wins.")
    == every bridge: Bridge { not outcome.is_built(bridge) }
  claim result.ends_with(verdict(outcome.winners(needs), player))

  """
    === The promises are called in ===

    {Bridge.all.map(bridge => fate(outcome, bridge)).join("\n")}

    What each bridge was worth to each village, and (the ropes it gave):
    {score_table(outcome, needs)}
    {rivals.map(rival => character(rival)).join("\n")}

    {verdict(outcome.winners(needs), player)}
    """
}

fn fate(outcome: Settlement, bridge: Bridge) -> Text {
  supplied = outcome.supplied(bridge)
  ropes = "{supplied} of {outcome.cost(bridge)} ropes"
  name = bridge.title.pad_end(5)
  if outcome.is_built(bridge) { return "{name} /\\_____________/\\  is built, with {ropes}." }
  if supplied > 0 {
    return "{name} /\\____,        /\\  hangs unfinished, with {ropes}."
  }

  "{name} /\\             /\\  is never begun."
}

fn score_table(outcome: Settlement, needs: [Needs; 5]) -> Text {
  scores = outcome.scores(needs)
  var header: List<Text> = [""]
  header.append(Bridge.all.map(bridge => "{bridge.title}"))
  header.append(["Trade", "Labor", "Score"])
  var rows: List<List<Text>> = [header]
  for village in Village.all.sorted_by(village => -scores[Int(village)]) {
    own = needs[Int(village)]
    var row: List<Text> = [village.title]
    for bridge in Bridge.all {
      is_called = outcome.is_called(village, bridge)
      gift = if is_called and outcome.promise(village, bridge) is some(it) {
        " ({it.ropes})"
      } else {
        ""
      }

      row.push("{own[Int(bridge)]}".pad_start(2) + gift)
    }

    row.append(["{outcome.trade(own)}", "{outcome.owed(village)}", "{scores[Int(village)]}"])
    rows.push(row)
  }

  unicode.format_table(rows, [:left, :left, :left, :left, :left, :right, :right, :right])
}

// Tells what a village is like, and not what it did, since a game may never bring out its habit.
fn character(rival: Rival) -> Text {
  "{rival.village.title} is {rival.temper.name}: it {rival.temper.habit}."
}

fn verdict(best: [Village], player: Village) -> Text {
  if best.is_empty() { return "No bridge is built, and nobody wins." }
  if best.size == Village.all.size { return "All five villages tie." }
  if best.size > 1 { return "{wording.names(best)} share the win." }
  if best.has(player) { "You win, for {player.title}!" } else { "{wording.names(best)} wins." }
}
