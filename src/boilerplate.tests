import ./feed { Item }

// Every item has the same link and the same footer.
fn under(headlines: [Str]) -> Boilerplate {
  profiles = headlines.map(headline => {
    Profile(Item { headline, link: "/news", summary: "{headline}. Visit our site now" })
  })

  find(profiles.map(profile => profile))
}

fn words_left_by(found: Boilerplate) -> List<Str> {
  words_beyond_phrases("ferry sinks visit our site now", found, Boilerplate {}).keys()
}

test "what unrelated headlines share is boilerplate" {
  found = under(["Metro opens", "Wheat harvest"])
  expect found.has_page("/news?#")
  expect words_left_by(found) == ["ferry", "sinks"]
}

test "what any three headlines share is boilerplate" {
  found = under(["Prayer times: Cairo", "Prayer times: Giza", "Prayer times: Aswan"])
  expect found.has_page("/news?#")
  expect words_left_by(found) == ["ferry", "sinks"]
}

test "a footer is found even if every story has the same headline" {
  profiles = ["metro", "wheat", "flood"].map(topic => {
    Profile(Item { headline: "Breaking", summary: "{topic}. Visit our site now" })
  })

  expect words_left_by(find(profiles.map(profile => profile))) == ["ferry", "sinks"]
}

test "a story that is listed again makes no boilerplate" {
  found = under(["Metro line opens", "Metro line opens early", "Metro line opens"])
  expect found == Boilerplate {}
  expect words_left_by(found).size == 6
}

test "each run of three words is a phrase" {
  expect phrases_of("a bb ج d") == ["a bb ج", "bb ج d"]
  expect phrases_of(each("", "a b")) == []
}
