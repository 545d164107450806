fn words_left_in(headline: Str, snapshot: [Str]) -> List<Text> {
  (name, no_name) = (SiteName(snapshot), SiteName([]))
  expect words_beyond_name(headline, name, no_name) == words_beyond_name(headline, no_name, name)
  words_beyond_name(headline, name, no_name).map(word => copy word)
}

const named = ["live metro nile news", "live rain nile news", "live wheat nile news"]

test "words that begin or end three different headlines are a name, but only there" {
  expect words_left_in("live nile floods live nile news", named) == ["nile", "floods", "live"]
  expect words_left_in("ferry sinks news", named) == ["ferry", "sinks"]
  expect words_left_in("ferry sinks", named) == ["ferry", "sinks"]
}

test "two headlines aren't enough, however often they're listed" {
  expect words_left_in("live ferry", [named[0], named[1], named[0], ""]) == ["live", "ferry"]
}

test "every headline has to have the name, and as whole words" {
  expect words_left_in("live ferry news", named.list() + [each("storm", "lively goodnews")])
    == ["live", "ferry", "news"]
}

test "a headline may be nothing but the name" {
  expect words_left_in("news", ["news", "news rain news", "news wheat news"]) == []
}
