// The commands that only ask for something, which are `why`, `board` and `help`.
part of game

fn Game.board_screen(self) -> Text { screens.board(@council, player, @own_needs()) }
