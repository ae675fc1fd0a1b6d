import ../example/example
import ../links/explain
import ../testing/checking { fresh, linked, reviewed }
import ../testing/samples { table_of }
import ./attention { next_needing_attention, wrong_sentences }
import ./editing

fn against(of: Story, latest: Str) -> List<Item> { reviewed(of, example.original, latest) }

fn pasted_example() -> Story { fresh(example.story, example.original) }

// A claim that has no source is said not to be from the table.
fn settled_example() -> Story {
  var story = linked(example.story, example.original)
  for index in 0..story.claims.size {
    if story.claims[index].decision is :open { story.decide(index, :dismissed) }
  }

  story
}

fn words_with(items: [Item], wanted: Status) -> List<Text> {
  items.filter(item => item.status == wanted).map(item => item.words)
}

test "the likeliest source for each of the example's claims is the real one" {
  titles = against(pasted_example(), example.original).map(item => {
    "{item.words} | {item.proposals.first().map(best => explain.title(best.link.source)) else "none"}"
  })

  expect titles == [
    "doubled | Eastfield: Filings 2025 to Filings 2026",
    "3,727 | All rows: Filings 2026",
    "up 13 percent | All rows: Filings 2025 to Filings 2026",
    "Nearly half | All rows: Evictions out of Filings 2026",
    "$8.9 million | All rows: Unpaid rent ($)",
    "six | Rows that went up, Filings 2025 to Filings 2026",
    "eight | The number of rows",
    "highest | Eastfield: Filing rate (%), from the top",
    "9.4 percent | Eastfield: Filing rate (%)",
    "jumped | Eastfield: Filings 2025 to Filings 2026",
    "318 | Eastfield: Filings 2025",
    "655 | Eastfield: Filings 2026",
    "11 | none",
    "most | Harborside: Filings 2026, from the top",
    "731 | Harborside: Filings 2026",
    "about one in five | Harborside: share of all Filings 2026",
    "236 | Millbrook: Evictions",
    "steepest fall | Old Town: percentage fall, Filings 2025 to Filings 2026, from the top",
    "down 23 percent | Old Town: Filings 2025 to Filings 2026",
    "fell 18 percent | Riverside: Filings 2025 to Filings 2026",
  ]
}

test "a claim that isn't confirmed gets no verdict from a revision" {
  expect against(pasted_example(), example.revised)
    .all(item => item.status.is_open and item.corrections.is_empty())
}

test "the revision breaks just the claims that it should" {
  items = against(settled_example(), example.revised)
  expect items
      .filter(item => item.status == :broken)
      .map(item => "{item.words} > {item.corrections.join(" / ")}")
    == [
      "doubled > nearly doubled / increased by 88 percent",
      "3,727 > 3,787",
      "up 13 percent > up 14 percent",
      "Nearly half > More than half / 51 percent",
      "six > seven",
      "highest > third-highest",
      "9.4 percent > 8.6 percent",
      "655 > 598",
      "fell 18 percent > rose 3 percent",
    ]

  expect words_with(items, :holds).size == 10 and wrong_sentences(items).size == 7
}

test "once every correction is accepted, every claim holds" {
  var story = settled_example()
  for item in against(story, example.revised) {
    if item.corrections.first() is some(best) { story.accept(item.index, best) }
  }

  items = against(story, example.revised)
  expect words_with(items, :holds).size == 19 and next_needing_attention(items, -1) is none
}

test "a sentence that's written after the revision can take its figures from that" {
  text = "Northgate had 659."
  original = table_of(example.original)
  expect words_with(against(fresh(text, example.original), example.revised), :unsourced) == ["659"]
  late = editing.rewrite(Story(), text, original, is_late: true)
  expect words_with(against(late, example.revised), :proposed) == ["659"]
}

test "words that may come from a revision aren't a clear match if that's too long to search" {
  (row_count, is_clear) = each((1, true), (10_000, false))
  latest = "District,Filings 2026\nNorthgate,602\n{List.filled_by(row_count, n => "Ward {n},3").join("\n")}"
  late = editing.rewrite(Story(), "Northgate had 602.", table_of(example.original), is_late: true)
  expect against(late, latest).map(item => (item.status, item.is_clear()))
    == [(:proposed, is_clear)]
}
