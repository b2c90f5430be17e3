// A finished game, with everyone's values revealed.
import avatar { Avatar }
import router
import ../../share/board { Board, dealt_hand }
import ../../share/standings { Standing, headline, standings_in }
import ../../src/rematch
import ../../src/seating
import ./barters { trades_by }
import ./clues { journey }
import ./hunch_views { HunchTally }
import ./ledger { Ledger }
import ./pictures { Named }
import ./sitting_out_view { SittingOutView }
import ./value_list { ValueList }
import ./wording { figure, signed, shape }

pub view ResultsView(game: Board, edit is_sitting_out_open: Bool) {
  <title>{game.title}</title>
  <main class="flow board">
    <div class="fanfare">
      <span class="trophy" aria-hidden="true">"🏆"</span>
      <hgroup>
        <h1>{headline(game)}</h1>
        <p>"{game.title} is over. Here's what you wanted all along."</p>
        <HunchTally game={game}/>
      </hgroup>
      <RematchButtons game={game}/>
    </div>
    <div class="board-columns">
      <div>
        <ol class="card standings">
          for standing in standings_in(game) { <StandingRow game={game} standing={standing}/> }
        </ol>
        <ValueList game={game}/>
        <SittingOutView objects={game.sitting_out} is_open={edit @is_sitting_out_open}/>
      </div>
      <div><Ledger game={game}/></div>
    </div>
  </main>
}

// Joining goes by the invitation that was shown, so it can't lead to any other table.
view RematchButtons(game: Board) {
  fn go() {
    id = if game.rematch is some(offered) {
      await Server.seating.sit_down(offered.code)
    } else {
      await Server.rematch.play_again(game.id)
    }

    router.push("/games/{id}")
  }

  fn start_another() {
    id = await Server.rematch.start_another(game.id)
    router.push("/games/{id}")
  }

  <div class="row">
    <button class="primary" on.click={await go()}>
      match game.rematch?.host {
        none => "Play again"
        some(seat) if seat == game.my_seat => "Go to your rematch"
        some(seat) => "Join {game.who(seat)}'s rematch"
      }
    </button>
    if game.rematch is some(offered) and offered.host != game.my_seat {
      <button on.click={await start_another()}>"Start another rematch"</button>
    }
  </div>
}

view StandingRow(game: Board, standing: Standing) {
  <li class.winner={standing.place == 1}>
    <span class="place">{standing.place}</span>
    <div class="row">
      <Avatar name={game.players[standing.seat].name}/>
      <h2 data-shape={shape(game, standing.seat)}>{game.who(standing.seat)}</h2>
    </div>
    <p class="final-score">
      <small>"{signed(standing.score - standing.opening_score)} by trading"</small>
      <strong>{standing.score}</strong>
    </p>
    for start in dealt_hand(standing.seat) {
      <Journey game={game} seat={standing.seat} start={start}/>
    }
  </li>
}

view Journey(game: Board, seat: Size, start: Size) {
  <ol class="journey">
    for step, object in journey(trades_by(game, seat), start) key step {
      <li>
        <span><Named name={game.objects[object]}/>" {figure(game.value(seat, object))}"</span>
      </li>
    }
  </ol>
}
