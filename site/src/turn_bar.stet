// Says whose turn it is, and has the buttons for taking one.
import ../../share/board { Board }
import ../../share/terms { Swap, barrow_swaps_left, the_barrow }
import ../../src/trading
import ./move_button { MoveButton }
import ./stalls { Picks }
import ./swap_views { Gains, SwapLine }

pub view TurnBar(game: Board, edit picks: Picks) {
  live is_overdue = Server.trading.is_overdue(game.id)

  <div class="turn-bar" class.my-turn={game.is_my_turn()}>
    if game.is_my_turn() {
      <MyTurn game={game} picks={edit @picks} is_overdue={@is_overdue == true}/>
    } else {
      <Waiting game={game} is_overdue={@is_overdue == true}/>
    }
  </div>
}

view MyTurn(game: Board, edit picks: Picks, is_overdue: Bool) {
  live planned = @picks.swap(game)
  live wants_barrow_object = @picks.still_wanted(game)?.holder == the_barrow

  fn send(swap: Swap) {
    if swap.responder == the_barrow {
      await Server.trading.swap_with_barrow(game.id, game.turn, swap.given, swap.wanted)
    } else {
      await Server.trading.propose(game.id, game.turn, swap.given, swap.responder, swap.wanted)
    }

    @picks = Picks {}
  }

  <div role="status">
    <h2>"Your turn"</h2>
    if @planned is some(swap) {
      <SwapLine game={game} swap={swap}/>
      <Gains game={game} swap={swap}/>
    } else if game.holders.has(the_barrow)
        and barrow_swaps_left(game.barrow_swaps, game.my_seat) > 0 {
      <p>"Pick one of your objects, and one of a rival's or the barrow's."</p>
    } else {
      <p>"Pick one of your objects and one of a rival's."</p>
    }
    if is_overdue {
      <p class="danger">"Your time is up, so the others may skip you."</p>
    }
  </div>
  <div class="row">
    <MoveButton
      game={game}
      class="primary"
      disabled={@planned is none}
      on.move={if @planned is some(swap) { await send(swap) }}
    >
      if @wants_barrow_object { "Swap with the barrow" } else { "Offer this swap" }
    </MoveButton>
    <MoveButton
      game={game}
      on.move={
        await Server.trading.pass(game.id, game.turn)
        @picks = Picks {}
      }
    >
      "Pass"
    </MoveButton>
  </div>
}

view Waiting(game: Board, is_overdue: Bool) {
  <div role="status">
    if game.mover is some(seat) {
      <h2>"{game.players[seat].name}'s turn"</h2>
      <p>"Watch what they offer. They know what you like."</p>
    } else {
      <h2>"No turns are left"</h2>
      <p>"The game ends once every open offer has been answered."</p>
    }
  </div>
  if is_overdue {
    <MoveButton game={game} on.move={await Server.trading.move_on(game.id, game.turn)}>
      if game.mover is none { "End the game now" } else { "Skip their turn" }
    </MoveButton>
  }
}
