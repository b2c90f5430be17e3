// The screens on which a host sets up a game, and changes it before the deal.
import editing { Draft }
import router
import widgets/dialog
import ../../share/setup { Pace, Setup, hand_size, max_players, min_objects, typed_lines }
import ../../src/hosting
import ./layout { Field, Shell }

table Sample | label: Str        | objects: Str {
  attic      | "The attic"       | "Spoon, Bicycle, Umbrella, Teddy bear, Old radio, Kite, Teapot, Globe, Trumpet, Candle, Top hat, Odd sock, Camera, Rusty key, Cactus, Alarm clock"
  beach      | "The beach"       | "Shell, Bucket, Surfboard, Sunglasses, Message in a bottle, Anchor, Crab, Flip-flop, Ice cream, Compass, Coconut, Canoe, Treasure map, Feather, Pebble, Rubber duck"
  wizard     | "A wizard's sale" | "Crystal ball, Broom, Bent wand, Toad, Spell book, Owl, Potion, Dragon egg, Mirror, Hourglass, Cursed ring, Scroll, Mushroom, Lantern, Crown, Telescope"
}

fn Sample.list(self) -> Text { @objects.replace(", ", "\n") }

// Whether the box has anything that borrowing a list couldn't bring back.
fn is_hosts_own(typed: Str) -> Bool {
  lines = typed_lines(typed)
  not lines.is_empty() and Sample.all.all(sample => lines != typed_lines(sample.list()))
}

view NewGameScreen() at "/new" in Shell {
  var draft = Draft<Setup>.blank()

  <title>"Host a game"</title>
  <main class="flow narrow">
    <h1>"Host a game"</h1>
    <form
      class="card"
      edits={edit @draft}
      key={1}
      on.submit={
        id = await Server.hosting.create(form)
        router.replace("/games/{id}")
      }
    >
      <SetupFields draft={edit @draft}/>
      <footer>
        <button class="primary">"Set out the table"</button>
        <button type="button" on.click={router.push("/")}>"Cancel"</button>
      </footer>
    </form>
  </main>
}

view EditGameScreen(id: Text) at "/games/{id}/edit" in Shell {
  live saved = await Server.hosting.current_setup(id)
  var draft = Draft.of(@saved)

  action call_off() {
    skip if running

    detail = "Everyone who has joined will lose their seat."
    if await dialog.confirm(
      "Call off this game?",
      detail,
      accept: "Call it off",
      decline: "Keep it",
      is_destructive: true,
    ) {
      await Server.hosting.call_off(id)
      router.replace("/")
    }
  }

  <title>"Edit the game"</title>
  <main class="flow narrow">
    <header>
      <h1>"Edit the game"</h1>
      <button class="ghost danger" on.click={call_off()}>"Call off the game"</button>
    </header>
    <form
      class="card"
      edits={edit @draft}
      key={id}
      on.submit={
        await Server.hosting.update(id, form)
        router.push("/games/{id}")
      }
    >
      <SetupFields draft={edit @draft}/>
      <footer>
        <button class="primary">"Save"</button>
        <button type="button" on.click={router.push("/games/{id}")}>"Cancel"</button>
      </footer>
    </form>
  </main>
}

view SetupFields(edit draft: Draft<Setup>) {
  action borrow(sample: Sample) {
    skip if running

    if not is_hosts_own(@draft.objects.text())
        or await dialog.confirm(
          "Replace your list?",
          accept: "Replace it",
          decline: "Keep mine",
          is_destructive: true,
        ) {
      @draft.objects.set(sample.list())
    }
  }

  <Field
    label="Name of the game"
    value={edit @draft.title}
    placeholder="Friday flea market"
    required
  />
  <div>
    <label>
      "Odds and ends, one on each line"
      <textarea class="collection" value={edit @draft.objects} required></textarea>
    </label>
    <small class="muted" role="status">
      {describe_count(typed_lines(@draft.objects.text()).size)}
    </small>
  </div>
  <div class="row">
    <span class="muted">"Or borrow a list from"</span>
    for sample in Sample.all {
      <button type="button" class="small" on.click={borrow(sample)}>{sample.label}</button>
    }
  </div>
  <label>
    <input type="checkbox" checked={edit @draft.wants_barrow}/>
    "Bring in spare objects on a barrow"
  </label>
  <label>
    "Pace"
    <select value={edit @draft.pace}>
      for pace in Pace.all { <option value={pace.name}>{pace.label}</option> }
    </select>
  </label>
}

fn describe_count(count: Int) -> Text {
  if count < min_objects { return "You need two for each player." }
  "{count} objects, enough for {min(count / hand_size, max_players)} players."
}
