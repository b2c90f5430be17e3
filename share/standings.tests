import ./board { Player }

// Ann and Bo have swapped objects 0 and 2. That leaves Ann with 5 + 18, Bo with 20 + 3, and Cy
// with 10 and whatever the last object is worth to them.
fn finished(my_seat: Size, last_value: Int) -> Board {
  Board {
    id: "",
    title: "Attic",
    objects: ["Spoon", "Kite", "Lamp", "Bicycle", "Globe", "Teapot"],
    players: [
      Player { name: "Ann", values: [1, 5, 18, 7, 20, 20] },
      Player { name: "Bo", values: [20, 9, 4, 3, 2, 1] },
      Player { name: "Cy", values: [6, 6, 6, 6, 10, last_value] },
    ],
    my_seat,
    holders: [1, 0, 0, 1, 2, 2],
    phase: :over,
    turn: 18,
    mover: none,
    offers: [],
    skipped_turns: [],
    hunches: [],
  }
}

test "a tie shares a place, and the next player comes after both" {
  expect standings_in(finished(0, 12)) == [
    Standing { seat: 0, place: 1, score: 23, opening_score: 6 },
    Standing { seat: 1, place: 1, score: 23, opening_score: 7 },
    Standing { seat: 2, place: 3, score: 22, opening_score: 22 },
  ]
}

expect headline(finished(1, 12)) == "You and Ann share the win"
expect headline(finished(2, 13)) == "You, Ann and Bo share the win"
expect headline(finished(0, 14)) == "Cy wins"
expect headline(finished(2, 14)) == "You win!"
