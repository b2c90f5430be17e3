// A game that hasn't been dealt yet.
import avatar { Avatar }
import browser
import calls { Seen }
import icons { Icon }
import router
import widgets/dialog
import widgets/toasts
import ../../share/setup { deal_refusal, max_players, spare_count }
import ../../src/dealing
import ../../src/hosting
import ../../src/lobby { Guest, Lobby }
import ../../src/seating
import ./how_to_play { HowToPlay }
import ./pictures { Named }

pub view LobbyView(game: Lobby) {
  <title>{game.title}</title>
  <main class="flow">
    <header>
      <hgroup><h1>{game.title}</h1><p>{game.pace.label}</p></hgroup>
      if game.is_host {
        <a class="button" href="/games/{game.id}/edit">"Edit"</a>
      } else {
        <button
          on.click={
            await Server.seating.leave(game.id)
            router.replace("/")
          }
        >
          "Leave"
        </button>
      }
    </header>
    <div class="columns">
      <section class="card stack">
        <h2>"At the table " <small class="muted">"{game.guests.size} of {max_players}"</small></h2>
        <ul class="list">
          for guest in game.guests { <GuestRow game={game} guest={guest}/> }
        </ul>
        if game.is_host {
          <DealButton game={game}/>
        } else {
          <p class="muted">"The host will deal once everyone is here."</p>
        }
      </section>
      <InvitationCard code={game.code}/>
    </div>
    <section>
      <h2>"The odds and ends"</h2>
      <p class="muted deal-plan">"Everyone is dealt two of these at random. {barrow_plan(game)}"</p>
      <ul class="heap">
        for name in game.objects { <li><Named name={name}/></li> }
      </ul>
    </section>
    <section><h2>"How to play"</h2><HowToPlay/></section>
  </main>
}

fn barrow_plan(game: Lobby) -> Text {
  if not game.wants_barrow { return "There's no barrow, so any others sit the game out." }
  spares = spare_count(game.wants_barrow, game.guests.size, game.objects.size)
  if spares == 0 {
    return "With the players who have joined, none are spare, so there's no barrow."
  }

  "With the players who have joined, the barrow would get {spares.with_noun("object", "objects")}. Any others sit the game out."
}

view DealButton(game: Lobby) {
  live refusal = deal_refusal(game.guests.size, game.objects.size)

  fn deal() {
    // allow(unchecked-edit): The host is watching friends arrive.
    await Server.dealing.deal(Seen.of(game))
  }

  <div class="row">
    <button class="primary" disabled={@refusal is not none} on.click={await deal()}>"Deal"</button>
    <p class="muted">{@refusal else "Nobody can join after the deal."}</p>
  </div>
}

view GuestRow(game: Lobby, guest: Guest) {
  action remove() {
    skip if running

    detail = "The invitation will change, so that they can't come back with the old one."
    if await dialog.confirm(
      "Remove {guest.name}?",
      detail,
      accept: "Remove",
      is_destructive: true,
    ) {
      await Server.hosting.remove_player(game.id, guest.id)
    }
  }

  <li>
    <Avatar name={guest.name}/>
    <div class="guest">{guest.name}</div>
    if guest.is_host {
      <span class="badge">"Host"</span>
    } else if game.is_host {
      <button class="ghost icon" aria-label="Remove {guest.name}" on.click={remove()}>
        <Icon name={icons.x}/>
      </button>
    }
  </li>
}

view InvitationCard(code: Str) {
  action copy_link() {
    skip if running

    if await Clipboard.write("{window.origin}/join/{code}") {
      toasts.show("The link has been copied.", kind: :success)
    } else {
      toasts.show(
        "This browser wouldn't copy the link. Give your friends the code.",
        kind: :warning,
      )
    }
  }

  <section class="card stack invitation">
    <h2>"Invite your friends"</h2>
    <p class="muted">"Send them the link, or have them type this code."</p>
    <p class="invite-code">{code}</p>
    <button on.click={copy_link()}><Icon name={icons.link}/>"Copy the link"</button>
  </section>
}
