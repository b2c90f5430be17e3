// Helpers for scenes about a game that has been dealt. The deal draws the order of play, so these
// go by seat. Seat 0 starts with objects 0 and 1, seat 1 with 2 and 3, and seat 2 with 4 and 5.
import calls { Seen }
import test_tabs { BrowserTab }
import server/scenarios { TestClient }
import ../share/board { Board }
import ../share/setup { Setup }
import ./account { joined }
import ./dealing
import ./games
import ./hosting { attic, hosted }
import ./trading

pub data Party { id: Text, clients: List<TestClient> }

pub fn board_of(client: TestClient, id: Str) -> Board {
  :dealt(shown) = client.send(Server.games.show(id)) else panic("it hasn't been dealt")
  shown
}

pub fn three_friends() -> List<TestClient> { ["Ann", "Bo", "Cy"].map(name => joined(name)) }

pub fn party_of_three(chosen: Setup = attic) -> Party { dealt_to(three_friends(), chosen) }

pub fn dealt_to(clients: [TestClient], chosen: Setup = attic) -> Party {
  game = hosted(clients[0], clients[1..], chosen)
  clients[0].send(Server.dealing.deal(Seen.of(game)))
  var seated = clients.map(client => copy client)
  for client in clients { seated[board_of(client, game.id).my_seat] = client }
  Party { id: game.id, clients: seated }
}

pub fn Party.board(self, seat: Size = 0) -> Board { board_of(@clients[seat], @id) }
pub fn Party.tab(self, seat: Size) -> BrowserTab { @clients[seat].open_tab("/games/{@id}") }
pub fn Party.names(self) -> List<Text> { @board().players.map(player => copy player.name) }

// A player's values, as the next player is sent them.
pub fn Party.values(self, seat: Size) -> List<Int> {
  shown = @board((seat + 1) % @clients.size)
  (shown.players[seat].values else panic("a rival's values are hidden")).map(value => Int(value))
}

// Has whoever holds `given` offer it for `wanted`, and returns the offer's turn.
pub fn Party.offer(self, given: Size, wanted: Size) -> Size {
  Board { holders, turn, .. } = @board()
  @clients[holders[given]].send(Server.trading.propose(@id, turn, given, holders[wanted], wanted))
  turn
}

// Makes that offer, and has it accepted.
pub fn Party.swap(self, given: Size, wanted: Size) {
  turn = @offer(given, wanted)
  @clients[@board().holders[wanted]].send(Server.trading.accept(@id, turn))
}

// Has whoever's turn it is swap with the barrow.
pub fn Party.swap_with_barrow(self, given: Size, taken: Size) {
  turn = @board().turn
  @clients[turn % @clients.size].send(Server.trading.swap_with_barrow(@id, turn, given, taken))
}

pub fn Party.pass_until(self, end: Int) {
  for turn in @board().turn..end {
    @clients[turn % @clients.size].send(Server.trading.pass(@id, turn))
  }
}

pub fn Party.pass_to_the_end(self) { @pass_until(6 * @clients.size) }

// What the page should say that a player stands to gain, as in "Bo +3".
pub fn Party.gain_badge(self, seat: Size, given: Size, received: Size) -> Text {
  "{@names()[seat]} {with_sign(@values(seat)[received] - @values(seat)[given])}"
}

pub fn with_sign(number: Int) -> Text {
  if number == 0 { "±0" } else { "+{number}".replace("+-", "−") }
}
