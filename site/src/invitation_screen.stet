// Where an invitation's link leads.
import router
import ../../src/seating
import ./how_to_play { HowToPlay }
import ./layout { Shell }

view InvitationScreen(code: Text) at "/join/{code}" in Shell {
  live invitation = await Server.seating.invitation(code)

  action sit_down() {
    skip if running

    id = await Server.seating.sit_down(code)
    router.replace("/games/{id}")
  }

  <title>"Join {@invitation.title}"</title>
  <main class="flow">
    <div class="card stack invitation">
      <h1>{@invitation.title}</h1>
      <p>
        "Hosted by {@invitation.host}, with {@invitation.player_count.with_noun("player", "players")} at the table."
      </p>
      if @invitation.game_id is some(id) {
        <a class="button primary" href="/games/{id}">"Go to your seat"</a>
      } else if @invitation.refusal is some(reason) {
        <p class="alert warning">{reason}</p>
      } else {
        <button class="primary" on.click={sit_down()}>"Take a seat"</button>
      }
    </div>
    <section><h2>"How to play"</h2><HowToPlay/></section>
  </main>
}
