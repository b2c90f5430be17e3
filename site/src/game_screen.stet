// One game.
import ../../src/games
import ./layout { Shell }
import ./lobby_view { LobbyView }

view GameScreen(id: Text) at "/games/{id}" in Shell {
  live lobby = await Server.games.show(id)

  <LobbyView game={@lobby}/>
}
