// What players are sent about the objects that the deal left out.
import server/backend { fake_user }
import server/private_rows { Private }
import server/scenarios
import ../share/board { SittingOut }
import ../share/setup { Setup }
import ../share/terms { Value }
import ./games
import ./hosting { with_objects }
import ./hunches
import ./main { play, play_stacked }
import ./market { Market }
import ./party { party_of_three }
import ./stacked_deal { globe, spoon, stacked_party }
import ./state { Play, State, numbered_game }
import ./trading

with scenarios

test "they're counted from the deal, but only named once nothing is to come on the barrow" {
  play_stacked(() => {
    party = stacked_party()
    for turn in 0..=18 {
      party.pass_until(turn)
      names: List<Text>? = if turn >= 12 { ["Mirror", "Crown", "Feather", "Magnet"] } else { none }
      for seat in 0..3 {
        expect party.board(seat).sitting_out == SittingOut { count: 4, names }
      }
    }
  })
}

test "without a barrow they're named from the deal, and make up the rest of the collection" {
  play(() => {
    shown = party_of_three(Setup { ..with_objects(9), wants_barrow: false }).board()
    names = shown.sitting_out.names else panic("nothing is to come")
    expect shown.sitting_out.count == 3
    expect (shown.objects + names).sorted() == with_objects(9).objects.lines().map(it => Text(it))
  })
}

test "a move or a hunch that names one is refused like one that names no object" {
  play_stacked(() => {
    party = stacked_party()
    party.pass_until(15)
    (id, ann, before) = (party.id, copy party.clients[0], party.board())
    for object in [12, 15, 99] {
      expect ann.send(Server.hunches.note(id, object, :junk)) fails e
        and e.message == "That object isn't in this game."
      for (given, wanted) in [(spoon, object), (object, globe)] {
        expect ann.send(Server.trading.propose(id, 15, given, 1, wanted)) fails e
          and e.message == "Offer one of your own objects for one of a rival's."
        expect ann.send(Server.trading.swap_with_barrow(id, 15, given, wanted)) fails e
          and e.message == "Swap one of your own objects for one that's on the barrow."
      }
    }

    expect party.board() == before
  })
}

// These rows have only what the first release saved.
test "a game that was finished before there was a section lists them, and keeps its scores" {
  var db = State {}, market = Market(3)
  for turn in 0..18 { market.pass(turn % 3, turn) }
  db.plays.put("game", Play { market, turn_began: Moment.epoch() })
  db.games.put("game", numbered_game(players: 3, objects: 10))

  values: List<List<Value>> = [[4, 9, 18, 1, 13, 7], [10, 12, 5, 14, 3, 20], [7, 2, 11, 6, 16, 8]]
  for seat, own in values { db.values.put(("game", "{seat}"), Private("{seat}", own)) }

  :dealt(shown) = games.show(fake_user("1"), db, "game") else panic("it has been dealt")
  expect shown.phase is :over and shown.sitting_out.names == ["6", "7", "8", "9"]
  expect shown.seats().map(seat => shown.score(seat)) == [some(13), some(19), some(24)]
}
