// A random generator's settings. They're kept in one spelling, so that a worker can't make a repeat
// look fresh by writing them in another order.
import sha256
import server/store
import ./terms { Digest }

const max_size = 512

pub type Settings { pub readonly text: Text }

pub Settings is store.Row

// Reads `key=value` pairs with commas between them, or `-` for no settings.
pub fn Settings.parse(word: Str) -> Settings? {
  if word == "-" { return Settings { text: word } }
  if word.size > max_size or not word.bytes.all(c => c is '!'..='~') { return none }

  pairs = word.split(',').list()
  var keys = Set<Text>()
  for pair in pairs {
    (key, value) = pair.cut('=')

    // If a key came twice, the order might decide which value the generator used.
    if key.is_empty() or value is none or not keys.add(key) { return none }
  }

  Settings { text: pairs.sorted().join(",") }
}

// Stands for the settings in keys and rows, where their text would take too much room.
pub fn Settings.id(self) -> Digest { sha256.sha256(@text) }
