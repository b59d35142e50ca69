// The names that callers go by in a chat. They're random, so one says nothing about its owner.

pub type Nickname = distinct Text

const adjectives: List<Text> = [
  "amber", "brisk", "calm", "dapper", "dusky", "eager", "fleet", "gentle", "hazel", "idle", "jolly",
  "keen", "lucky", "mellow", "misty", "nimble", "olive", "plucky", "quiet", "rosy", "sleepy",
  "tidy", "velvet", "witty",
]

const animals: List<Text> = [
  "badger", "bat", "cricket", "dormouse", "ferret", "firefly", "fox", "gecko", "hare", "hedgehog",
  "heron", "kiwi", "lemur", "lynx", "marten", "moth", "newt", "ocelot", "otter", "owl", "possum",
  "raccoon", "tapir", "wombat",
]

// Returns a nickname such as "misty-otter-417" that isn't among those taken.
pub fn fresh(taken: [Nickname]) -> Nickname {
  claim not taken.has(result)

  loop {
    nickname = Nickname("{pick(adjectives)}-{pick(animals)}-{100 + Random.below(900)}")
    if not taken.has(nickname) { return nickname }
  }
}

fn pick(words: [Text]) -> Text { words[Random.below(words.size)] }
