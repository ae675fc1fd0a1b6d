// Words that could take a claim's place.
import ../tables/table { Table }
import ../words/meanings
import ../words/wording { Wording }
import ./drafts { Drafter, Setting }
import ./explain
import ./source { Value }
import ./verdict { Link }

// Whether these very characters, read afresh, are true of the value.
pub fn is_true(words: Str, link: Link, value: Value) -> Bool {
  wording.parse(words) is some(said) and verdict.judge(said, link, value) is :holds
}

// The best comes first. There may be none, as when the verb that's wrong isn't part of the claim.
pub fn corrections(words: Str, link: Link, value: Value, setting: Setting) -> List<Text> {
  claim every offered in result { is_true(offered, link, value) }

  said = wording.parse(words) else return []
  var found = List<Text>()
  for ways in Drafter(link, value, setting).drafts(said) {
    texts = ways.map(draft => {
      text = draft.text(replacing: words)
      if setting.opens_sentence { wording.capitalized(text) } else { text }
    })

    best = texts.first_where(text => is_true(text, link, value)) else continue
    if not found.has(best) { found.push(best) }
  }

  found
}

// What's true in place of a meaning that's broken. It's only shown, and never goes into the story.
pub fn truth(said: Wording, link: Link, in_table: Table) -> Text {
  value = link.source.value(in_table) catch problem { return explain.problem(problem) }
  if meanings.is_comparison(said) and value is :change(other, own) {
    return "{["less", "a tie", "more"][own.compare(other) + 1]}"
  }

  corrections(said.text(), link, value, Setting {}).first() else explain.working(value, said)
}
