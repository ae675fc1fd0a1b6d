// Sets a story out in paragraphs and sentences, for the page to draw.
import ../words/sentences { Span }
import ./story { Story }

pub type Run = text(Text) | mention(index: Int)

// `lead` is the space between this sentence and the one before.
pub data Sentence { span: Span, lead: Text, runs: List<Run> }
pub data Paragraph { is_headline: Bool, sentences: List<Sentence> }

pub fn paragraphs(of: Story) -> List<Paragraph> {
  (text, claims) = (of.text(), of.spans())
  all = sentences.sentences(text)
  outers = sentences.paragraphs(text)
  outers.map(outer => {
    var set = List<Sentence>(), at = outer.start
    for span in all.filter(sentence => outer.has(sentence.start)) {
      set.push(Sentence { span, lead: text[at..span.start], runs: runs(text, claims, span) })
      at = span.end
    }

    is_headline = outers.size > 1
      and outer == outers[0]
      and set.size == 1
      and not sentences.ends_sentence(outer.of(text))

    Paragraph { is_headline, sentences: set }
  })
}

// The text and the claims of one sentence, in order.
pub fn runs(text: Str, claims: [Span], sentence: Span) -> List<Run> {
  var found = List<Run>(), at = sentence.start
  for index, span in claims {
    // A claim that began in the sentence before has been drawn there, whole.
    if span.crosses(sentence.start) { at = span.end }
    if not sentence.has(span.start) { continue }
    found += [:text(text[at..span.start]), :mention(index)]
    at = span.end
  }

  if at < sentence.end { found.push(:text(text[at..sentence.end])) }
  found
}
