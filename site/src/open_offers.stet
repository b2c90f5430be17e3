// The offers that are waiting for an answer.
import ../../share/board { Board }
import ../../share/terms { Offer }
import ../../src/trading
import ./move_button { MoveButton }
import ./pictures { Named }
import ./swap_views { Gains, SwapLine }

pub view OpenOffers(game: Board) {
  live offers = game.open_offers().sorted_by(offer => offer.swap.responder != game.my_seat)

  <section class="card stack open-offers" class.has-offers={not @offers.is_empty()}>
    <h2>"On offer"</h2>
    if @offers.is_empty() { <p class="muted">"Nothing is on offer just now."</p> }
    for offer in @offers {
      if offer.swap.responder == game.my_seat {
        <OfferToMe game={game} offer={offer}/>
      } else {
        <OfferToRival game={game} offer={offer}/>
      }
    }
  </section>
}

view OfferToMe(game: Board, offer: Offer) {
  <article class="offer to-me">
    <h3>"{game.who(offer.swap.proposer)} has an offer for you"</h3>
    <dl class="barter">
      <div><dt>"You give"</dt><dd><Named name={game.objects[offer.swap.wanted]}/></dd></div>
      <div><dt>"You get"</dt><dd><Named name={game.objects[offer.swap.given]}/></dd></div>
    </dl>
    <Gains game={game} swap={offer.swap}/>
    <div class="row">
      <MoveButton
        game={game}
        class="primary"
        aria-label="Accept {summary(game, offer)}"
        on.move={await Server.trading.accept(game.id, offer.turn)}
      >
        "Accept"
      </MoveButton>
      <MoveButton
        game={game}
        aria-label="Refuse {summary(game, offer)}"
        on.move={await Server.trading.refuse(game.id, offer.turn)}
      >
        "Refuse"
      </MoveButton>
    </div>
  </article>
}

view OfferToRival(game: Board, offer: Offer) {
  <article class="offer">
    <h3>"{game.who(offer.swap.proposer)} offered {game.who(offer.swap.responder)}"</h3>
    <SwapLine game={game} swap={offer.swap}/>
    <Gains game={game} swap={offer.swap}/>
    if offer.swap.proposer == game.my_seat {
      <MoveButton
        game={game}
        class="small"
        aria-label="Withdraw {summary(game, offer)}"
        on.move={await Server.trading.withdraw(game.id, offer.turn)}
      >
        "Withdraw"
      </MoveButton>
    }
  </article>
}

fn summary(game: Board, offer: Offer) -> Text {
  "{game.objects[offer.swap.given]} for {game.objects[offer.swap.wanted]}"
}
