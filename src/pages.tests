import random

const pieces: List<Str> = [" ", "Motion", "_", "0.", "-", "e\u{301}", "書面", "https://a.example/"]

fn ink(text: Str) -> Text { text.replace(" ", "") }

test "every line fits the paper, and nothing is left out" (seed: u64) {
  var rng = random.new(seed), page = Page {}, text = ""
  for _ in 0..rng.below(8) {
    text.add(pieces[rng.below(pieces.size)].repeat(1 + rng.below(50)))
  }

  lead = "    Tab " + "0.".repeat(rng.below(50)) + "1 "
  page.add("A" + text, lead: lead)
  expect page.lines.all(line => unicode.display_width(line) <= 74)
  expect ink(page.lines.join("")) == ink(lead + "A" + text)
}
