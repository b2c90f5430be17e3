// Finds a picture for an object from the words in its name.
import markup

// Each entry is an emoji, and then the words that it stands for.
const entries = """
  🥄 spoon, 🚲 bicycle bike, ☂️ umbrella, 🧸 teddy bear, 📻 radio, 🪁 kite, 🫖 teapot kettle,
  🌍 globe, 🎺 trumpet, 🕯️ candle, 🎩 hat, 🧦 sock, 📷 camera, 🗝️ key, 🌵 cactus, ⏰ clock,
  🐚 shell, 🪣 bucket, 🏄 surfboard, 🕶️ sunglasses, 🍾 bottle, ⚓ anchor, 🦀 crab,
  🩴 flip-flop sandal, 🍦 cream, 🧭 compass, 🥥 coconut, 🛶 canoe boat, 🗺️ map, 🪶 feather,
  🪨 pebble rock stone, 🦆 duck, 🔮 crystal marble, 🧹 broom, 🪄 wand, 🐸 toad frog,
  📕 book novel diary, 🦉 owl, 🧪 potion, 🥚 egg, 🪞 mirror, ⏳ hourglass, 💍 ring, 📜 scroll,
  🍄 mushroom, 🏮 lantern, 👑 crown, 🔭 telescope, 💡 lamp bulb, 🎸 guitar ukulele, 🎻 violin,
  🥁 drum, 🎹 piano, 🪑 chair stool, 🛋️ sofa couch, 🪴 plant fern, 📎 paperclip, ✏️ pencil,
  🖋️ pen, ☕ mug cup coffee, 🍴 fork, 🔪 knife, 🍳 pan, 🔨 hammer, 🪜 ladder, 🧲 magnet,
  🔦 torch flashlight, 👞 shoe, 🥾 boot, 🧤 glove, 🧣 scarf, 👕 shirt, 👓 glasses, ⌚ watch,
  ☎️ phone telephone, 💻 laptop computer, 📺 tv television, 💿 cd record, 🎲 dice, 🧩 puzzle jigsaw,
  🎈 balloon, ⚽ football, 🛹 skateboard, 🛴 scooter, 🚗 car, 🏠 house, ⛺ tent, 🧳 suitcase,
  🎒 bag backpack, 🖼️ painting picture, 🏺 vase, 🏆 trophy, 🪙 coin penny, 💎 diamond, 🔔 bell,
  🧶 yarn wool, 🧼 soap, ✂️ scissors, 🎟️ ticket, 🍎 apple, 🍌 banana, 🧀 cheese, 🥔 potato,
  🍰 cake, 🍫 chocolate, 🍪 cookie biscuit, 🐈 cat, 🐕 dog, 🐟 fish goldfish, 🐐 goat
  """

const pictures_by_word = read_entries()

// These stand in for objects that have no picture of their own.
const parcels: [Str] = ["📦", "🎁", "🧺", "🛍️", "🗃️", "🧰"]

fn read_entries() -> Map<Text, Text> {
  var found = Map<Text, Text>()
  for entry in entries.split(',') {
    (picture, words) = entry.trim().cut(' ')
    for word in (words else "").words() { found[word] = picture }
  }

  found
}

// The last word that has a picture wins, since a "coffee spoon" is a spoon.
pub fn picture_of(name: Str) -> Text {
  lowered = name.lower_ascii()
  for word in reverse lowered.words().list() {
    if pictures_by_word.get(word) is some(picture) { return picture }
    if pictures_by_word.get(word.strip_suffix("s") else word) is some(picture) { return picture }
  }

  parcels[name.size % parcels.size]
}

expect picture_of("Coffee SPOONS") == "🥄"
expect picture_of("Crystal ball") == "🔮"
expect picture_of("Compass") == "🧭"
expect picture_of("Gizmos") == "📦"

pub view Picture(name: Str) {
  <span
    class="picture"
    aria-hidden="true"
    data-picture={markup.attribute_text(picture_of(name))}
  ></span>
}

// An object's picture and name, for use in a line of text. The bdi keeps a name that runs right to
// left from reordering what's around it.
pub view Named(name: Str) {
  <span class="named"><Picture name={name}/><bdi>{name}</bdi></span>
}
