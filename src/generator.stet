// A random generator's settings. They're kept in one spelling, so that a worker can't make a repeat
// look fresh by writing them in another order.
import sha256
import server/store
import ./terms { Digest }

const max_size = 512

pub type Settings { pub readonly text: Text }

pub Settings is store.Row

// Reads `key=value` pairs with commas between them, or `-` for no settings.
pub fn Settings.parse(word: Str) -> Settings? {
  // The saved spelling has just the pairs that were sent, sorted.
  claim if result is some(settings) {
    is_permutation(settings.text.parts(','), word.parts(','))
      and settings.text.parts(',').sorted((a, b) => a < b)
  }

  if word == "-" { return Settings { text: word } }
  if word.size > max_size or not word.bytes.all(c => c is '!'..='~') { return none }

  pairs = word.split(',').list()
  var keys = Set<Text>()
  for pair in pairs {
    (key, value) = pair.cut('=')

    // If a key came twice, the order might decide which value the generator used.
    if key.is_empty() or value is none or not keys.add(key) { return none }
  }

  sorted = pairs.sorted()
  proof parts_have_no_comma(word)  // So splitting the joined text gives the pairs back.
  prove is_permutation(sorted, word.parts(','))
  Settings { text: sorted.join(",") }
}

// Stands for the settings in keys and rows, where their text would take too much room.
pub fn Settings.id(self) -> Digest {
  claim result[..] == sha256.sha256_of(@text)

  sha256.sha256(@text)
}

// Two words are the same settings exactly when they have the same pairs, in whatever order.
pub proof fn only_order_is_ignored(a: Str, b: Str) {
  claim if Settings.parse(a) is some(first) and Settings.parse(b) is some(second) {
    has_same_pairs = is_permutation(a.parts(','), b.parts(','))
    (first.text == second.text) == has_same_pairs
      and if has_same_pairs { first.id() == second.id() }
  }

  if Settings.parse(a) is some(first) and Settings.parse(b) is some(second) {
    x = first.text.parts(',')
    y = second.text.parts(',')
    parts_rejoin(first.text, x, ",")
    parts_rejoin(second.text, y, ",")
    if is_permutation(a.parts(','), b.parts(',')) {
      permutation_transitive(x, a.parts(','), b.parts(','))
      permutation_sorted(x, y, (p, q) => p < q)
    }
  }
}

proof fn parts_have_no_comma(word: [u8]) {
  claim every part in word.parts(',') { not part.has(',') }
}
