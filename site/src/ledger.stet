// The ledger has every turn and arrival so far, newest first. What people offer and refuse is a
// player's main clue.
import ../../share/board { Board }
import ../../share/terms { BarrowSwap, Offer, Status }
import ./barters { Barter, barters_in }
import ./pictures { Named }
import ./swap_views { Gains, SwapLine }

pub view Ledger(game: Board) {
  live barters = barters_in(game)

  <section class="card stack">
    <h2>"The ledger"</h2>
    if game.turn == 0 {
      <p class="muted">"Every offer will be noted here, with its answer."</p>
    }
    <div class="ledger" tabindex="0" role="group" aria-label="Past turns">
      for round in reverse 1..=game.round() {
        <RoundEntries game={game} barters={@barters} round={round}/>
      }
    </div>
  </section>
}

view RoundEntries(game: Board, barters: [Barter], round: Int) {
  live first_turn = (round - 1) * game.players.size
  live arrivals = game.arrivals_in(round)

  if @first_turn < game.turn or not @arrivals.is_empty() { <h3>"Round {round}"</h3> }
  for turn in reverse @first_turn..min(game.turn, round * game.players.size) {
    match barters.first_where(barter => barter.turn() == turn) {
      some(:offer(offer)) => <OfferEntry game={game} offer={offer}/>
      some(:barrow_swap(made)) => <BarrowSwapEntry game={game} made={made}/>
      none => <PassOrSkipEntry game={game} turn={turn}/>
    }
  }
  for object in reverse @arrivals { <ArrivalEntry name={game.objects[object]}/> }
}

view OfferEntry(game: Board, offer: Offer) {
  <div class="entry">
    <p class="deed">"{game.who(offer.swap.proposer)} offered {game.whom(offer.swap.responder)}"</p>
    <span
      class="status"
      class.success={offer.status is :accepted(_)}
      class.danger={offer.status is :refused}
      class.warning={offer.is_open()}
    >
      {status_label(offer.status)}
    </span>
    <SwapLine game={game} swap={offer.swap}/>
    <Gains game={game} swap={offer.swap}/>
  </div>
}

table status_label(status: Status) -> Str {
  :open        => "Open"
  :accepted(_) => "Accepted"
  :refused     => "Refused"
  :withdrawn   => "Withdrawn"
  :lapsed      => "Lapsed"
  :expired     => "Unanswered"
}

view BarrowSwapEntry(game: Board, made: BarrowSwap) {
  <div class="entry">
    <p class="deed">"{game.who(made.seat)} swapped with the barrow"</p>
    <SwapLine game={game} swap={made.terms()}/>
    <Gains game={game} swap={made.terms()}/>
  </div>
}

view PassOrSkipEntry(game: Board, turn: Size) {
  live deed = if game.skipped_turns.has(turn) { "ran out of time" } else { "passed" }

  <div class="entry"><p class="deed">"{game.who(turn % game.players.size)} {@deed}"</p></div>
}

view ArrivalEntry(name: Str) {
  <div class="entry"><p class="deed"><Named name={name}/>" arrived on the barrow"</p></div>
}
