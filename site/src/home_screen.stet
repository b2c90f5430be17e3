// The first screen, which lists the user's games.
import ../../src/games
import ./layout { Shell }

view HomeScreen() at "/" in Shell {
  live my_games = await Server.games.mine()

  <main class="flow">
    <header>
      <h1>"Your games"</h1>
      <a class="button primary" href="/new">"Host a game"</a>
    </header>
    if @my_games.is_empty() {
      <p class="empty">"No games yet. Host one, or join a friend's."</p>
    }
    <ul class="list">
      for game in @my_games { <li><a href="/games/{game.id}">{game.title}</a></li> }
    </ul>
  </main>
}
