// Who has won.
import ./board { Board, dealt_hand }

pub data Standing { key seat: Size, place: Int, score: Int, opening_score: Int }

// Best first. It's empty until the end, since the viewer's own score is hidden.
pub fn standings_in(game: Board) -> List<Standing> {
  // Once no values are hidden, every player is listed, with what they hold at their own values.
  claim if every player in game.players { player.values is not none } {
    result.size == game.players.size and result.all_distinct(standing => standing.seat)
  } else {
    result.is_empty()
  }

  claim every standing in result {
    standing.seat < game.players.size and standing.score == game.true_score(standing.seat)
  }

  // A player wins exactly when nobody has more, so a tie is shared.
  claim every standing in result {
    (standing.place == 1)
      == every seat in 0..game.players.size { game.true_score(seat) <= standing.score }
  }

  scores = game.seats().filter_map(seat => game.score(seat))
  opening_scores = game.seats().filter_map(seat => game.worth(seat, dealt_hand(seat)))
  if scores.size < game.players.size { return [] }
  prove every seat, score in scores { score == game.true_score(seat) }
  game.seats()
    .map(seat => Standing {
      seat,
      place: place_of(scores[seat], scores),
      score: scores[seat],
      opening_score: opening_scores[seat],
    })
    .sorted_by(standing => standing.place)
}

fn place_of(score: Int, scores: [Int]) -> Int {
  // A player comes first exactly when nobody has more.
  claim (result == 1) == every other in scores { other <= score }

  1 + scores.count(other => other > score)
}

// As in "Bo wins", or "You and Bo share the win".
pub fn headline(game: Board) -> Text {
  winners =
    standings_in(game).filter(standing => standing.place == 1).map(standing => standing.seat)
  if winners == [game.my_seat] { return "You win!" }

  var names = winners.sorted_by(seat => seat != game.my_seat).map(seat => game.who(seat))
  last = names.pop() else return ""
  if names.is_empty() { "{last} wins" } else { "{names.join(", ")} and {last} share the win" }
}
