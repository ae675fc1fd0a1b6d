// The story, marked up as a proofreader would.
import ../desk
import ../selection
import ../stories/attention
import ../stories/review { Item }
import ../stories/typeset { Paragraph }
import ./marker { Words }

pub view Proof() {
  live paragraphs = typeset.paragraphs(desk.story)

  <article class="proof prose" class.is-marking={selection.is_marking} aria-label="The story">
    for position, paragraph in @paragraphs key position {
      if paragraph.is_headline {
        <h2><Sentences paragraph={paragraph}/></h2>
      } else {
        <p><Sentences paragraph={paragraph}/></p>
      }
    }
  </article>
}

view Sentences(paragraph: Paragraph) {
  live wrong = attention.wrong_sentences(desk.items)

  for position, sentence in paragraph.sentences key position {
    {sentence.lead}
    <span class="sentence" class.wrong={@wrong.has(sentence.span)}>
      if selection.is_marking {
        <Words span={sentence.span}/>
      } else {
        for at, run in sentence.runs key at {
          match run {
            :text(words) => "{words}"
            :mention(index) => if desk.items.get(index) is some(item) { <Mention item={item}/> }
          }
        }
      }
    </span>
  }
}

// This isn't a <button>, since one can't break across lines with the text.
view Mention(item: Item) {
  live is_selected = selection.item?.index == item.index

  <span
    id="claim-{item.index}"
    class="mention {item.status.name}"
    class.corrected={item.was is not none}
    class.own={item.meaning is not none}
    role="button"
    tabindex="0"
    aria-label="{item.words}: {item.status.label}"
    aria-description={item.meaning.map(meaning => "Marked by you as “{meaning}”")}
    aria-pressed={@is_selected}
    on.click={selection.select(item.index)}
    on.keydown.enter={selection.select(item.index)}
    on.keydown.space.prevent={selection.select(item.index)}
  >
    <Marked item={item}/>
  </span>
}

// A broken claim is struck out, with its best correction beside it.
pub view Marked(item: Item) {
  if item.status != :broken { "{item.words}" } else { <del>{item.words}</del> }
  if item.status == :broken and item.corrections.first() is some(best) { <ins>" {best}"</ins> }
}
