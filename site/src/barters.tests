import ../../share/terms { Outcome }

// Trades are read from these two lists alone, so the rest of the board is blank.
fn board_with(take offers: List<Offer>, take barrow_swaps: List<BarrowSwap>) -> Board {
  Board {
    id: "game",
    title: "Attic",
    objects: [],
    players: [],
    my_seat: 0,
    holders: [],
    phase: :taking_turns,
    turn: 0,
    mover: none,
    offers,
    barrow_swaps,
    skipped_turns: [],
    hunches: [],
  }
}

test "a player's trades are from their own side, in the order in which they were made" {
  game = board_with(
    [
      Offer {
        turn: 0,
        swap: Swap { proposer: 0, given: 0, responder: 1, wanted: 2 },
        status: :accepted(Outcome { order: 2, for_proposer: :better, for_responder: :equal }),
      },
      Offer {
        turn: 1,
        swap: Swap { proposer: 1, given: 3, responder: 0, wanted: 1 },
        status: :accepted(Outcome { order: 0, for_proposer: :equal, for_responder: :worse }),
      },
    ],
    [BarrowSwap { turn: 6, seat: 0, given: 3, taken: 6, order: 1, verdict: :equal }],
  )

  expect trades_by(game, 0) == [
    Trade { order: 0, given: 1, received: 3, verdict: :worse },
    Trade { order: 1, given: 3, received: 6, verdict: :equal },
    Trade { order: 2, given: 0, received: 2, verdict: :better },
  ]
  expect trades_by(game, 2).is_empty()
}
