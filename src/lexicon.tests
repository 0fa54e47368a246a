fn found(term: Str, text: Str) -> List<Text> {
  var lexicon = Lexicon()
  _ = lexicon.add(term)
  lexicon.find_in(text).map(occurrence => text[occurrence.start..occurrence.end])
}

test "a term is found however it's written" {
  (term, written) = each(
    ("tenant", "TENANTS"),
    ("party", "parties"),
    ("tax", "taxes"),
    ("child", "children"),
    ("services", "service"),
    ("notice to quit", "notices to\u{a0}quit"),
    ("dwelling-house", "Dwelling house"),
    ("tenant's share", "tenant’s share"),
    ("Lloyd's", "Lloyd’s"),
    ("café", "CAFE\u{301}"),
    ("landlord", "land\u{ad}lord"),
    ("$", "$"),
  )
  expect found(term, "Of the ({written}).") == [written]
}

test "a term is found in a possessive, and in text with no spaces" {
  expect found("tenant", "the tenant’s and the tenants'") == ["tenant", "tenants"]
  expect found("住宅", "本法所称住宅是指") == ["住宅"]
}

test "a raised note mark between a term's words doesn't hide it" {
  interrupted = "working[superscript: 2] day"
  expect found("working day", "a {interrupted}.") == [interrupted]
  expect found("superscript", interrupted).is_empty()
}

test "a term isn't found inside a word, across punctuation or in part" {
  expect found("rent", "a current parent’s rental").is_empty()
  expect found("working day", "stops working. Day one, working").is_empty()
  expect found("", "anything").is_empty()
}

test "a singular and a plural that are both defined are different terms" {
  var lexicon = Lexicon()
  expect lexicon.add("damage") == 0 and lexicon.add("damages") == 1 and lexicon.add("Damage") == 0
}

test "any text can be searched" (term: Text, text: Text) {
  expect found(term, text).all(words => not words.is_empty())
}

test "an irregular plural, or a possessive's, is found" {
  (term, written) =
    each(("criterion", "criteria"), ("money", "monies"), ("tenant's share", "tenants' shares"))
  expect found(term, written) == [written]
}

test "either number finds the other, wherever the noun is in a term" {
  nouns = each(
    ["lease", "leases"],
    ["party", "parties"],
    ["witness", "witnesses"],
    ["wife", "wives"],
    ["woman", "women"],
    ["child", "children"],
    ["basis", "bases"],
    ["analysis", "analyses"],
    ["criterion", "criteria"],
    ["memorandum", "memoranda"],
    ["medium", "media"],
    ["datum", "data"],
    ["index", "indices"],
    ["appendix", "appendices"],
    ["formula", "formulae"],
    ["bureau", "bureaux"],
    ["foot", "feet"],
    ["tooth", "teeth"],
    ["money", "monies"],
  )
  pattern = each("#", "relevant #", "# of record", "#'s share", "#’s share")
  phrases = nouns.map(noun => pattern.replace("#", noun).replace("s's", "s'").replace("s’s", "s’"))
  written = each(phrases)
  expect found(each(phrases), "the {written} here") == [written]
}
