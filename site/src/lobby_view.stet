// A game that hasn't been dealt yet.
import ../../src/games { Lobby }

pub view LobbyView(lobby: Lobby) {
  <title>{lobby.title}</title>
  <main class="flow">
    <header>
      <hgroup><h1>{lobby.title}</h1><p>{lobby.pace.label}</p></hgroup>
      <a class="button" href="/games/{lobby.id}/edit">"Edit"</a>
    </header>
    <ul class="heap">
      for name in lobby.objects { <li>{name}</li> }
    </ul>
  </main>
}
