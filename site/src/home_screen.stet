// The first screen, which lists the user's games.
import router
import ../../src/games
import ./layout { Shell }

view HomeScreen() at "/" in Shell {
  live my_games = await Server.games.mine()

  <main class="flow">
    <header>
      <h1>"Your games"</h1>
      <CodeForm/>
      <a class="button primary" href="/new">"Host a game"</a>
    </header>
    if @my_games.is_empty() {
      <p class="empty">"No games yet. Host one, or join a friend's."</p>
    }
    <ul class="list">
      for game in @my_games { <li><a href="/games/{game.id}">{game.title}</a></li> }
    </ul>
  </main>
}

view CodeForm() {
  fn look_up(code: Text) { router.push("/join/{code}") }

  <form class="row" on.submit={look_up(form)}>
    <div>
      <input
        name="code"
        aria-label="Invitation code"
        placeholder="Invitation code"
        autocomplete="off"
        required
      />
    </div>
    <button>"Join a game"</button>
  </form>
}
