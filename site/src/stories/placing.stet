// Where each claim is in its story.
import ../proposals/years { Years }
import ../words/sentences { Span }
import ./story { Claim, Story }

// A claim's words and their place. This doesn't change when the editor makes a decision, so the
// search for sources isn't run again.
pub data Mention {
  words: Text,
  meaning: Text?,
  span: Span,
  sentence: Span,
  paragraph: Span,
  // Only a figure has any. The search looks at those of a rank or a direction.
  years: Years,
  is_late: Bool,
}

pub fn mentions(of: Story) -> List<Mention> {
  claim result.size == of.claims.size
  claim every index, mention in result {
    of.has_claim_at(index, mention.span) and mention.words == of.claims[index].words
  }

  text = of.text()
  (all_sentences, all_paragraphs) = (sentences.sentences(text), sentences.paragraphs(text))
  spans = of.spans()
  var found = List<Mention>()
  for index, span in spans {
    sentence = around(all_sentences, span)
    found.push(Mention {
      words: of.claims[index].words,
      meaning: of.claims[index].mark?.meaning,
      span,
      sentence,
      paragraph: around(all_paragraphs, span),
      years: if_figure(
        of.claims[index],
        Years.after_figure(text, span, sentence, spans.get(index + 1)),
      ),
      is_late: of.claims[index].is_late,
    })
  }

  found
}

// Most claims have no year after them, so their words needn't be read.
fn if_figure(it: Claim, after: Years) -> Years {
  if after.is_empty() or it.said() is some(:quantity(_)) { after } else { Years() }
}

// A saved story that was changed by hand might have a claim that's in no sentence.
fn around(candidates: [Span], span: Span) -> Span {
  candidates.first_where(outer => outer.has(span.start)) else span
}
