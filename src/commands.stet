// Reads the lines that the player types.
import printf
import ./promises { Promise, Term }
import ./valley { Bridge, Costs, Demand, Gift, Village, neighbors_stock, stock }

pub type Command =
  | give(Promise)
  | withdraw(Bridge)
  | undo
  | seal(List<Bridge>)
  | why(Bridge)
  | board
  | done
  | help
  | quit

// The message is a whole sentence, for the player.
pub data Misread { message: Text }

// Returns none for a blank line.
pub fn parse(line: Str, player: Village, costs: Costs) -> Command? {
  // Nobody can type a promise in another village's name.
  claim if succeeds and result is some(:give(promise)) { promise.giver == player }

  lowered = line.lower_ascii().replace(",", " ")
  var words = Words { rest: lowered.words().map(word => "{word}").reversed() }
  verb = try words.rest.pop()
  command: Command = match verb {
    "give" => :give(words.promise(player, costs))
    "withdraw" => :withdraw(words.bridge())
    "undo" => :undo
    "seal" => :seal(words.bridges())
    "why" => :why(words.bridge())
    "board" => :board
    "done" => :done
    "help" | "?" => :help
    "quit" => :quit
    else => fail Misread { message: "That isn't a command. Type help to see them." }
  }

  if not words.rest.is_empty() { fail words.expected("the end of the line") }
  command
}

// The words that haven't been read yet, with the next one last.
type Words { rest: List<Text> }

fn Words.expected(self, wanted: Str) -> Misread {
  word = @rest.last() else return Misread { message: "Expected {wanted}, but the line ended." }
  Misread { message: "Expected {wanted}, but found \"{printf.replace_control_chars(word)}\"." }
}

// Reads the next word if it's one of these.
fn Words.accept(edit self, choices: [Str]) -> Bool {
  word = @rest.last() else return false
  if not choices.has(word) { return false }
  _ = @rest.pop()
  true
}

// No two villages or bridges share an initial, so any start of a name will do.
fn Words.bridge(edit self) -> Bridge {
  if @rest.last() is some(word)
      and Bridge.all.first_where(it => it.name.starts_with(word)) is some(bridge) {
    _ = @rest.pop()
    return bridge
  }

  fail @expected("a bridge (salt, wool, maize or tin)")
}

// Reads the rest of the line as one or more bridges, and returns each once, in the board's order.
fn Words.bridges(edit self) -> List<Bridge> {
  var named = List<Bridge>()
  loop {
    named.push_unique(@bridge())
    if @rest.is_empty() { return named.sorted_by(bridge => Int(bridge)) }
    _ = @accept(["and"])
  }
}

fn Words.village(edit self) -> Village? {
  word = try @rest.last()
  village = try Village.all.first_where(it => it.name.starts_with(word))
  _ = @rest.pop()
  village
}

fn Words.ropes(edit self, most: Int) -> Int {
  claim if succeeds { 1 <= result <= most }

  if @rest.last()?.to_int() is some(number) and 1 <= number <= most {
    _ = @rest.pop()
    _ = @accept(["rope", "ropes"])
    return number
  }

  fail @expected("a number of ropes from 1 to {most}")
}

fn Words.promise(edit self, giver: Village, costs: Costs) -> Promise {
  ropes = Gift(@ropes(stock))
  _ = @accept(["to"])
  var promise = Promise { giver, bridge: @bridge(), ropes }
  if @rest.is_empty() { return promise }
  if not @accept(["if"]) { fail @expected("\"if\" and a condition") }
  loop {
    promise.terms.push(@term(promise, costs))
    if not @accept(["and"]) { return promise }
  }
}

fn Words.term(edit self, promise: Promise, costs: Costs) -> Term {
  neighbors = @neighbors(promise.giver)
  if not @accept(["give", "gives"]) { fail @expected("\"give\" after the names") }
  if @accept(["the"]) {
    if not @accept(["rest"]) { fail @expected("\"rest\" after \"the\"") }
    rest = costs[Int(promise.bridge)] - promise.ropes
    return Term { neighbors, ropes: rest, bridge: promise.bridge }
  }

  ropes = Demand(@ropes(neighbors_stock))
  if @accept(["between"]) and not @accept(["them"]) { fail @expected("\"them\" after \"between\"") }
  if @accept(["in"]) {
    if not @accept(["all"]) { fail @expected("\"all\" after \"in\"") }
    return Term { neighbors, ropes, bridge: none }
  }

  Term { neighbors, ropes, bridge: if @accept(["to"]) { @bridge() } else { promise.bridge } }
}

fn Words.neighbors(edit self, giver: Village) -> List<Village> {
  if @accept(["others"]) { return giver.neighbors() }
  var named = List<Village>()
  while @village() is some(village) {
    if village == giver {
      fail Misread { message: "A condition can only name your neighbors." }
    }

    named.push(village)
    _ = @accept(["and"])
  }

  if named.is_empty() { fail @expected("a neighbor's name, or \"others\"") }
  Village.all.filter(village => named.has(village))
}
