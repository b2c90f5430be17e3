// A game in play.
import icons { Icon }
import widgets/dialog
import ../../share/board { Board }
import ../../share/terms { rounds }
import ./how_to_play { HowToPlay }
import ./ledger { Ledger }
import ./open_offers { OpenOffers }
import ./sitting_out_view { SittingOutView }
import ./stalls { Picks, Stalls }
import ./turn_bar { TurnBar }
import ./value_list { ValueList }
import ./verdicts { Verdicts }

pub view BoardView(game: Board, edit is_sitting_out_open: Bool) {
  var picks = Picks {}

  <title>
    {if game.is_waiting_for_me() { "Your move · {game.title}" } else { game.title }}
  </title>
  <main class="flow board">
    <header>
      <h1>{game.title}</h1>
      <div class="row"><RoundTrack game={game}/><HelpButton/></div>
    </header>
    <div class="board-columns">
      <div>
        <TurnBar game={game} picks={edit @picks}/>
        <Stalls game={game} picks={edit @picks}/>
        <ValueList game={game}/>
        <SittingOutView objects={game.sitting_out} is_open={edit @is_sitting_out_open}/>
      </div>
      <div>
        <OpenOffers game={game}/>
        <Verdicts game={game}/>
        <Ledger game={game}/>
      </div>
    </div>
  </main>
}

view RoundTrack(game: Board) {
  <p class="round-track">
    <strong>{game.progress()}</strong>
    for round in 1..=rounds {
      <span class="pip" class.reached={round <= game.round()}></span>
    }
  </p>
}

view HelpButton() {
  var is_open = false

  <button class="ghost icon" aria-label="How to play" on.click={@is_open = true}>
    <Icon name={icons.circle_question_mark}/>
  </button>
  if @is_open {
    <dialog.Dialog aria-label="The rules" on.close={@is_open = false}>
      <div class="stack">
        <h2>"How to play"</h2>
        <HowToPlay/>
        <button on.click={@is_open = false}>"Back to the game"</button>
      </div>
    </dialog.Dialog>
  }
}
