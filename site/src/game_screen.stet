// One game.
import ../../src/games
import ./layout { Shell }
import ./lobby_view { LobbyView }

view GameScreen(id: Text) at "/games/{id}" in Shell {
  live game = await Server.games.show(id)

  match @game {
    :gathering(lobby) => <LobbyView game={lobby}/>
    :dealt(board) => <h1>{board.title}</h1>
  }
}
