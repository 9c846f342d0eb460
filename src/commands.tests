fn read_line(line: Str) -> Command? { parse(line, :anqa, [20, 22, 24, 26]) }

fn terms_of(line: Str) -> List<Term> {
  some(:give(promise)) = read_line(line) else panic("the line isn't a promise")
  promise.terms
}

fn complaint(line: Str) -> Text {
  _ = read_line(line) catch e { return e.message }
  "none"
}

test "a promise reads the same in full and in short" {
  line = each(
    "Give 6 ropes to Salt if Belu and Chaska give 10 between them",
    "give 6 salt if chaska, belu, belu give 10 to salt",
    "  give 6 s if b c give 10 ",
  )
  terms: List<Term> = [Term { neighbors: [:belu, :chaska], ropes: 10, bridge: :salt }]
  expect read_line(line) == :give(Promise { giver: :anqa, bridge: :salt, ropes: 6, terms })
}

test "the rest is what the bridge takes beyond the promise" {
  expect terms_of("give 6 to wool if others give the rest")
    == [Term { neighbors: [:belu, :chaska, :dorma, :eshi], ropes: 16, bridge: :wool }]
}

test "a condition can have several terms, about other bridges or all of them" {
  expect terms_of("give 2 to tin if eshi gives 3 to maize and belu and dorma give 9 in all") == [
    Term { neighbors: [:eshi], ropes: 3, bridge: :maize },
    Term { neighbors: [:belu, :dorma], ropes: 9, bridge: none },
  ]
}

test "the simple commands" {
  expect terms_of("give 16 to tin").is_empty()
  expect read_line("withdraw maize") == :withdraw(:maize)
  expect read_line("why tin") == :why(:tin)
  expect read_line("UNDO,") == :undo
  expect read_line("DONE") == :done
  expect read_line("  ") is none
}

test "seal takes its bridges in any order, and a repeat counts once" {
  line = each("seal salt, wool and tin", "seal tin salt wool", "SEAL T and s, and WO,tin")
  expect read_line(line) == :seal([:salt, :wool, :tin])
}

test "seal misreads a name as withdraw does, wherever it is in the list" {
  start = each("seal", "seal salt and", "seal salt, tin and")
  word = each("", "rope", "and", "salty")
  expect complaint("{start} {word}") == complaint("withdraw {word}")
  expect complaint("seal salt, rope") == complaint("withdraw rope")
}

test "any start of a name will do, in any case" {
  bridge = each(Bridge.all)
  village = each(Village.anqa.neighbors())
  size = each(1..=6)
  (place, who) = (bridge.title.first_bytes(size), village.name.first_bytes(size).upper_ascii())
  expect read_line("why {place}") == :why(bridge)
  expect read_line("withdraw {place}") == :withdraw(bridge)
  expect read_line("seal {place}") == :seal([bridge])
  terms: List<Term> = [Term { neighbors: [village], ropes: 2, bridge }]
  expect read_line("give 1 {place} if {who} gives 2")
    == :give(Promise { giver: :anqa, bridge, ropes: 1, terms })
}

test "a mistake is named" {
  expect complaint("build") == "That isn't a command. Type help to see them."
  expect complaint("undo salt") == `Expected the end of the line, but found "salt".`
  expect complaint("give 17 salt") == `Expected a number of ropes from 1 to 16, but found "17".`
  expect complaint("give 0 salt") == `Expected a number of ropes from 1 to 16, but found "0".`
  expect complaint("give 3") == "Expected a bridge (salt, wool, maize or tin), but the line ended."
  expect complaint("give 3 salt belu") == `Expected "if" and a condition, but found "belu".`
  expect complaint("give 3 salt if anqa gives 1") == "A condition can only name your neighbors."
  expect complaint("give 3 salt if zed gives 1")
    == `Expected a neighbor's name, or "others", but found "zed".`
  expect complaint("give 3 salt if belu gives 65")
    == `Expected a number of ropes from 1 to 64, but found "65".`
  expect complaint("give 3 salt if belu gives 1 in tin")
    == `Expected "all" after "in", but found "tin".`
  expect complaint("give 3 salt if belu gives 1 between")
    == `Expected "them" after "between", but the line ended.`
  expect complaint("give 3 salt if belu gives 1 or eshi gives 1")
    == `Expected the end of the line, but found "or".`
}

test "any line is read or refused, and a promise is always the player's own" (line: Text) {
  start = each("", "seal ", "give ", "give 3 salt if ", "give 3 salt if belu gives ")
  command = read_line(start + line) catch _ { return }
  if command is some(:give(promise)) { expect promise.giver == :anqa }
}
