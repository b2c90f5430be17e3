// Every turn so far, newest first. What people offer and refuse is a player's main clue.
import ../../share/board { Board }
import ../../share/terms { Offer, Status }
import ./swap_views { Gains, SwapLine }

pub view History(game: Board) {
  <section class="card stack">
    <h2>"The ledger"</h2>
    if game.turn == 0 {
      <p class="muted">"Every offer will be noted here, with its answer."</p>
    }
    <div class="ledger" tabindex="0" role="group" aria-label="Past turns">
      for turn in reverse 0..game.turn {
        if turn == game.turn - 1 or (turn + 1) % game.players.size == 0 {
          <h3>"Round {turn / game.players.size + 1}"</h3>
        }
        if game.offers.first_where(offer => offer.turn == turn) is some(offer) {
          <OfferEntry game={game} offer={offer}/>
        } else {
          deed = if game.skipped_turns.has(Size(turn)) { "ran out of time" } else { "passed" }
          <div class="entry"><p class="deed">"{game.who(turn % game.players.size)} {deed}"</p></div>
        }
      }
    </div>
  </section>
}

view OfferEntry(game: Board, offer: Offer) {
  <div class="entry">
    <p class="deed">"{game.who(offer.swap.proposer)} offered {game.whom(offer.swap.responder)}"</p>
    <span
      class="status"
      class.success={offer.status is :accepted(_)}
      class.danger={offer.status is :refused}
      class.warning={offer.is_open()}
    >
      {status_label(offer.status)}
    </span>
    <SwapLine game={game} swap={offer.swap}/>
    <Gains game={game} swap={offer.swap}/>
  </div>
}

table status_label(status: Status) -> Str {
  :open        => "Open"
  :accepted(_) => "Accepted"
  :refused     => "Refused"
  :withdrawn   => "Withdrawn"
  :lapsed      => "Lapsed"
  :expired     => "Unanswered"
}
