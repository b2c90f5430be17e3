// One game.
import ../../src/games
import ./board_view { BoardView }
import ./game_toasts { GameToasts }
import ./layout { Shell }
import ./lobby_view { LobbyView }
import ./move_button { WatchRivals }
import ./results_view { ResultsView }

view GameScreen(id: Text) at "/games/{id}" in Shell {
  live game = await Server.games.show(id)

  // This is kept here so that it outlasts the move that replaces the board with the results.
  var is_sitting_out_open = false

  <WatchRivals id={id} board={if @game is :dealt(board) { board } else { none }}/>
  match @game {
    :gathering(lobby) => <LobbyView game={lobby}/>
    :dealt(board) => {
      <GameToasts game={board}/>
      if board.phase is :over {
        <ResultsView game={board} is_sitting_out_open={edit @is_sitting_out_open}/>
      } else {
        <BoardView game={board} is_sitting_out_open={edit @is_sitting_out_open}/>
      }
    }
  }
}
