// The first screen, which lists the user's games.
import ../../src/games
import ./layout { Layout }

view HomeScreen() at "/" in Layout {
  live my_games = await Server.games.mine()

  <h1>"Your games"</h1>
  <button on.click={Server.sign_out("/")}>"Sign out"</button>
  if @my_games.is_empty() {
    <p class="empty">"No games yet. Host one, or join a friend's."</p>
  }
  <ul class="list">
    for game in @my_games { <li>{game.title}</li> }
  </ul>
}
