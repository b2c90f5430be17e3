// The words of the game, which the server and the page both use.
//
// A player is known by their seat, which is their place in the order of play. An object is known by
// its place in the deal, so seat 0 starts with objects 0 and 1, and the barrow's come after the
// last seat's, in the order in which they arrive. Turns are counted from 0 through the whole game,
// and an offer is known by the turn on which it was made.

pub const rounds = 6
pub const max_value = 20

// Takes the place of a seat, as the holder of an object that no player has. It's saved with a game.
pub const the_barrow = 100

pub const first_arrival_round = 3
pub const max_barrow_swaps = 3

// How many objects have reached the barrow once this round has begun, if there are that many.
pub fn arrivals_by(round: Int) -> Size {
  if round < first_arrival_round { 0 } else { 2 * (round - first_arrival_round + 1) }
}

// What an object is worth to one player.
pub type Value = Int where 1 <= it <= max_value

// The last call comes after the last turn, and lasts while any offer is open.
pub type Phase = taking_turns | last_call | over

// The proposer would hand over `given`, and the responder `wanted`.
pub data Swap { proposer: Size, given: Size, responder: Size, wanted: Size }

pub type Verdict = better | worse | equal

// `order` is how many swaps were made before this one, including those with the barrow.
pub data Outcome { order: Size, for_proposer: Verdict, for_responder: Verdict }

// An offer lapses when one of its objects changes hands, and expires if the game ends first.
pub type Status = open | accepted(Outcome) | refused | withdrawn | lapsed | expired

pub data Offer { key turn: Size, swap: Swap, status: Status }

pub fn Swap.involves(self, object: Int) -> Bool { @given == object or @wanted == object }

pub fn Offer.is_open(self) -> Bool { @status is :open }

// The player in `seat` left `given` on the barrow. `order` is counted as an Outcome's is.
pub data BarrowSwap {
  key turn: Size,
  seat: Size,
  given: Size,
  taken: Size,
  order: Size,
  verdict: Verdict,
}

pub fn BarrowSwap.terms(self) -> Swap {
  Swap { proposer: @seat, given: @given, responder: the_barrow, wanted: @taken }
}

pub fn barrow_swaps_left(made: [BarrowSwap], seat: Int) -> Int {
  max_barrow_swaps - made.count(swap => swap.seat == seat)
}

// A player's guess at what an object is worth to them.
pub table Hunch | label: Str {
  unsure        | "?"
  junk          | "Junk"
  decent        | "Decent"
  treasure      | "Treasure"
}

pub const hunch_legend = "Junk is 1 to 7, decent 8 to 13, and treasure 14 to 20."

pub fn right_hunch(value: Int) -> Hunch {
  if value <= 7 { :junk } else if value <= 13 { :decent } else { :treasure }
}

expect [7, 8, 13, 14].map(right_hunch) == [:junk, :decent, :decent, :treasure]
