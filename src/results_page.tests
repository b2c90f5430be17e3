import test_tabs { css }
import server/scenarios { becomes_true }
import ./main { play }
import ./party { party_of_three, with_sign }
import ./trading

with scenarios

test "the last answer reveals the scores, the journeys and your own values" with test_tabs {
  play(() => {
    party = party_of_three()
    party.swap(0, 2)
    party.swap(0, 5)
    last_offer = party.offer(4, 1)
    party.pass_to_the_end()
    (tab, objects, values) =
      (party.tab(0), party.board().objects, [0, 1, 2].map(seat => party.values(seat)))
    expect tab.is_visible("Last call") and tab.count(css(".standings")) == 0
    party.clients[0].send(Server.trading.refuse(party.id, last_offer))
    expect becomes_true(2s, () => tab.count(css(".standings")) == 1)

    scores = [values[0][2] + values[0][1], values[1][5] + values[1][3], values[2][4] + values[2][0]]
    gains = [values[0][2] - values[0][0], values[1][5] - values[1][2], values[2][0] - values[2][5]]
    journeys: List<List<Int>> = [[0, 2, 1], [2, 0, 5, 3], [4, 5, 0]]
    names: List<Text> = ["You", party.names()[1], party.names()[2]]
    order = [0, 1, 2].sorted_by(seat => -scores[seat])

    expect tab.texts(css("h1"))[0].starts_with(names[order[0]])
    expect tab.texts(css(".standings h2")) == order.map(seat => names[seat])
    expect tab.texts(css(".place"))
      == order.map(seat => "{1 + scores.count(it => it > scores[seat])}")
    expect tab.texts(css(".final-score strong")) == order.map(seat => "{scores[seat]}")
    expect tab.texts(css(".final-score small"))
      == order.map(seat => "{with_sign(gains[seat])} by trading")
    expect tab.texts(css(".journey li > span")) == order.flat_map(
      seat => journeys[seat].map(object => "{objects[object]} {values[seat][object]}")
    )
    expect tab.texts(css(".ledger .badge"))[1] == "You {with_sign(values[0][4] - values[0][1])}"
  })
}
