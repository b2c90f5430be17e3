// The first screen, which lists the user's games.
import router
import ../../src/games { ListedGame }
import ../../src/seating
import ./how_to_play { HowToPlay }
import ./layout { Shell }
import ./pictures { Picture }

view HomeScreen() at "/" in Shell {
  live my_games = await Server.games.mine()

  <main class="flow">
    <header>
      <h1>"Your games"</h1>
      <a class="button primary" href="/new">"Host a game"</a>
    </header>
    <CodeForm/>
    if @my_games.is_empty() {
      <p class="empty">"No games yet. Host one, or join a friend's."</p>
    } else {
      <div class="game-cards">
        for game in @my_games { <GameCard game={game}/> }
      </div>
    }
    <section><h2>"How to play"</h2><HowToPlay/></section>
  </main>
}

view CodeForm() {
  // What's typed may be a link, or text that can't go in an address. So a wrong code is refused
  // here, and the address is made from the game's own.
  fn look_up(code: Text) {
    invitation = await Server.seating.invitation(code)
    router.push("/join/{invitation.code}")
  }

  <form class="row code-form" on.submit={await look_up(form)}>
    <div>
      <input
        name="code"
        aria-label="Invitation code"
        placeholder="Invitation code"
        autocomplete="off"
        required
      />
    </div>
    <button>"Join a game"</button>
  </form>
}

view GameCard(game: ListedGame) {
  <a class="card game-card" class.my-move={game.stage is :my_move} href="/games/{game.id}">
    <span>
      for name in game.objects { <Picture name={name}/> }
    </span>
    <h2>{game.title}</h2>
    <small class="muted">{game.players.join(", ")}</small>
    <span class="row">
      <span class="badge">{game.news}</span>
      if game.stage is :my_move { <span class="badge primary">"Your move"</span> }
    </span>
  </a>
}
