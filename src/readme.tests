import ./game { start }

const readme: [u8] = embed "../README.md"

// Each "…" in `shown` stands for some lines of the reply.
fn expect_shown(reply: Str, shown: Str) {
  pieces = shown.split_text("…").list()
  if pieces.size == 1 { expect reply == shown }
  expect reply.starts_with(pieces[0]) and reply.ends_with(pieces[pieces.size - 1])
  expect pieces.all(piece => reply.contains(piece))
}

test "the game in README.md runs as it's shown, through to its ending" {
  page = readme.utf8_lossy()
  after_heading = page.cut_text("## A whole game").1 else panic("it has that section")
  section = after_heading.cut_text("\n## ").0
  expect section.contains("`tmp/main --seed 270`")

  // The talks are the indented lines, so the replies' blank lines aren't among them.
  var game = start(270).0
  talks = section.lines().filter_map(line => line.strip_prefix("    ")).join("\n")
  for exchange in talks.trim_prefix("> ").split_text("\n> ") {
    (line, some(shown)) = exchange.cut('\n') else panic("each line has a reply")
    reply = game.answer(line) else ""
    expect_shown(reply.replace("\n\n", "\n"), shown)
  }

  expect game.is_over
}
