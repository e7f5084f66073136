fn keys(text: Str) -> Fingerprint {
  terms = text.words().map(word => copy word)
  words = terms.filter(term => not term[0].is_digit())
  Fingerprint { figures: Set.of(terms.filter(term => term[0].is_digit())), words: Set.of(words) }
}

fn ancestor_of(slide: Str, old_slides: [Str]) -> Size? {
  Index(old_slides.map(text => keys(text))).ancestor(keys(slide), at => old_slides[at] == slide)
}

test "an edited slide is matched to the one it was copied from" {
  old_slides = ["valuation", "valuation summary dcf 8x 9x", "overview plants 14 duluth"]
  expect ancestor_of("valuation summary dcf 11x 12x", old_slides) == 1
  expect ancestor_of("valuation", old_slides) == 0
  expect ancestor_of("overview plants 9 austin", old_slides) == 2
}

test "a rare word counts for more than a common one" {
  expect ancestor_of("profile duluth", ["profile austin", "profile boise", "map duluth"]) == 2
}

test "figures tell apart slides that have the same words" {
  expect ancestor_of("sales 310 99", ["sales 280 290", "sales 310 355"]) == 1
}

test "a slide that was written afresh has no ancestor" {
  expect ancestor_of("a b c d e", ["a v w x y"]) is none
  expect ancestor_of("", ["", "a"]) is none
  expect ancestor_of("a", []) is none
}
