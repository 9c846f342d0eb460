// All that every village can see.
import ./board { Board }
import ./settlement { Settlement, settle }
import ./valley { Costs, Village }

pub const rounds = 6
pub type Round = Int where 1 <= it <= rounds

pub data Council {
  costs: Costs,
  speakers: List<Village> = Village.all,  // the order of the turns in every round
  board: Board = Board(),
  round: Round = 1,
}

// What would happen if the talks ended now.
pub fn Council.settlement(self) -> Settlement {
  claim result.promises == @board.promises and result.costs == @costs

  settle(@board, @costs)
}
