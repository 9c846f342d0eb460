// The names and amounts that are the same in every game.

pub table Village | title: Str {
  anqa            | "Anqa"
  belu            | "Belu"
  chaska          | "Chaska"
  dorma           | "Dorma"
  eshi            | "Eshi"
}

pub fn Village.neighbors(self) -> List<Village> {
  claim result.size == 4
  claim every other: Village { result.has(other) == (other != self) }

  Village.all.filter(other => other != self)
}

// Each bridge is named for the trade that crosses it.
pub table Bridge | title: Str {
  salt           | "Salt"
  wool           | "Wool"
  maize          | "Maize"
  tin            | "Tin"
}

// Every set of one or more bridges, from the smallest to the largest. Sets of one size are in the
// order of their last bridges, then of their last but one, and so on. A refused seal's hint and a
// computer village's choice of bargain both break ties by this order, so changing it changes games.
pub fn bridge_sets() -> List<List<Bridge>> {
  var sets = List<List<Bridge>>()
  for bits in 1..(1 << Bridge.all.size) {
    sets.push(Bridge.all.filter(bridge => ((bits >> Int(bridge)) & 1) == 1))
  }

  sets.sorted_by(set => set.size)
}

// How many ropes each village has.
pub const stock = 16

// An amount that one village could give.
pub type Gift = Int where 1 <= it <= stock

// An amount that a village's four neighbors could give between them.
pub const neighbors_stock = 4 * stock
pub type Demand = Int where 1 <= it <= neighbors_stock

// How many ropes each bridge takes, in the order of Bridge's cases. No village can build one alone.
pub type Cost = Int where stock < it <= neighbors_stock
pub type Costs = [Cost; 4]

// The trade that one village gains from each bridge, in the order of Bridge's cases.
pub type Needs = [u8; 4]
