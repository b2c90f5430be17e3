// What a visitor sees in place of any screen that needs an account.
import router
import ./how_to_play { HowToPlay }
import ./sign_in { SignInForm }

pub view Welcome() {
  <main class="welcome">
    <hgroup>
      <p class="parade" aria-hidden="true">"🥄 → 🫖 → 🎺 → 🚲"</p>
      <h1>"From Spoon to Bicycle"</h1>
      <p>"A barter game in which everyone knows what you want, except you."</p>
    </hgroup>
    <div class="stack welcome-form">
      if router.segments().first() == "join" {
        <p class="alert">"You've been invited to a game. Sign in to take your seat."</p>
      }
      <SignInForm/>
    </div>
    <HowToPlay/>
  </main>
}
