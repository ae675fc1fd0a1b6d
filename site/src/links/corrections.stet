// Words that could take a claim's place.
import ../words/wording
import ./drafts { Drafter, Setting }
import ./source { Value }
import ./verdict { Link }

// Whether these very characters, read afresh, are true of the value.
pub fn is_true(words: Str, link: Link, value: Value) -> Bool {
  wording.parse(words) is some(said) and verdict.judge(said, link, value) is :holds
}

// The best comes first. There may be none, as when the verb that's wrong isn't part of the claim.
pub fn corrections(words: Str, link: Link, value: Value, setting: Setting) -> List<Text> {
  claim every offered in result { is_true(offered, link, value) }

  said = wording.parse(words) else return []
  var found = List<Text>()
  for ways in Drafter(link, value, setting).drafts(said) {
    texts = ways.map(draft => {
      text = draft.text(replacing: words)
      if setting.opens_sentence { wording.capitalized(text) } else { text }
    })

    best = texts.first_where(text => is_true(text, link, value)) else continue
    if not found.has(best) { found.push(best) }
  }

  found
}
