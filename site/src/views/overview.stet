// What the panel shows when no claim is chosen: the sentences that are wrong, and what's left to
// do.
import ../desk
import ../links/explain
import ../selection
import ../stories/attention
import ../stories/judging { Status }
import ../stories/review { Item }
import ../stories/typeset
import ../words/sentences { Span }
import ./inspector { StatusBadge }
import ./marker
import ./proof { Marked }

pub view Overview() {
  live wrong = attention.wrong_sentences(desk.items)
  live fixable = desk.items.count(item => item.is_routine())
  live is_asking = desk.total_question is not none

  <header>
    <h2 class="prose">
      {headline(desk.items, is_revised: desk.revised is not none, is_asking: @is_asking)}
      {desk.caveat}
    </h2>
    if @fixable > 0 and not @is_asking {
      <button class="small end" on.click={desk.accept_routine_corrections()}>
        "Accept {@fixable.with_noun("correction", "corrections")}"
      </button>
    }
  </header>
  <div class="details">
    <Tally/>
    if not @wrong.is_empty() {
      <ol class="wrong-sentences">
        for sentence in @wrong key sentence.start { <li><WrongSentence sentence={sentence}/></li> }
      </ol>
    }
    if not @is_asking { <ClearMatches/> }
    <Unchecked/>
    <Changes/>
  </div>
}

// Nothing here may sound like an all-clear while a claim hasn't been checked, or a row may be a
// total.
fn headline(items: [Item], is_revised: Bool, is_asking: Bool) -> Text {
  claim if result is "Every linked claim holds" | "Ready for the new table" {
    not is_asking and every item in items { item.status is :holds | :loose | :dismissed }
  }

  if is_asking { return "A row may be the total" }
  wrong = attention.wrong_sentences(items).size
  unchecked = items.count(item => item.status.is_open or item.status == :unknown)
  if wrong > 0 {
    return "{wrong.with_noun("sentence is", "sentences are")} wrong"
  }

  if items.is_empty() { return "This story has no figures to check" }
  if unchecked > 0 and not is_revised {
    return "{unchecked.with_noun("claim", "claims")} to settle"
  }

  if unchecked > 0 {
    return "{unchecked.with_noun("claim hasn't", "claims haven't")} been checked"
  }

  if items.all(item => item.status == :dismissed) { return "No claim is linked to the table" }
  if is_revised { "Every linked claim holds" } else { "Ready for the new table" }
}

table meaning(status: Status) -> Str {
  :proposed  => "One source matches, and is waiting for you to confirm it."
  :ambiguous => "Several sources match. It isn't checked until you choose."
  :unsourced => "Nothing in the table matches, so it isn't checked."
  :holds     => "True of the table, at the precision it's written in."
  :loose     => "Still true, but far from the real figure."
  :broken    => "Not true of the table."
  :unknown   => "Its cells are missing or unreadable."
  :dismissed => "Left out by you."
}

view Tally() {
  <ul class="tally" class.brief={desk.items.any(item => item.status == :broken)}>
    for status in Status.all {
      first = desk.items.find_where(item => item.status == status) else continue
      <li>
        <button class="plain" on.click={selection.select(first)}>
          <b>"{desk.items.count(item => item.status == status)}"</b>
          <StatusBadge status={status}/>
          <span class="muted">{meaning(status)}</span>
        </button>
      </li>
    }
  </ul>
}

view WrongSentence(sentence: Span) {
  live first = desk.items.find_where(item => item.sentence == sentence and item.status == :broken)

  <button class="plain prose" on.click={selection.select(@first)}>
    for at, run in typeset.runs(desk.text, desk.story.spans(), sentence) key at {
      match run {
        :text(words) => "{words}"
        :mention(index) => if desk.items.get(index) is some(item) { <Marked item={item}/> }
      }
    }
  </button>
  for item in desk.items.filter(it => it.sentence == sentence and it.status == :broken) {
    if item.warnings.is_empty() { continue }
    <p class="left-out">
      "“{item.words}” is left for you. "
      <span class="reason">{item.warnings.map(warning => warning.reason).join(" ")}</span>
    </p>
  }
}

// These are what "Confirm the clear matches" would confirm, so that she can read them first.
view ClearMatches() {
  live clear = desk.items.filter(item => item.is_clear())

  if not @clear.is_empty() {
    <h3>"Clear matches"</h3>
    <ul class="matches">
      for item in @clear {
        source = item.proposals[0].link.source
        <li>
          <button
            class="plain"
            on.click={selection.select(item.index)}
            on.pointerenter={selection.preview(copy source)}
            on.pointerleave={selection.preview(none)}
          >
            <span class="prose">{item.words}</span>
            <span class="kind">{explain.kind(source)}</span>
            <span>{explain.title(source)}</span>
          </button>
        </li>
      }
    </ul>
  }
}

view Unchecked() {
  if not desk.unchecked_sentences.is_empty() {
    <h3>"Still unchecked"</h3>
    <p class="guidance">"These name a row that has changed or gone, and have no linked claim."</p>
    <ol class="unchecked">
      for sentence in desk.unchecked_sentences key sentence.start {
        <li>
          <button class="plain" on.click={marker.start(sentence: sentence)}>
            <span class="prose">{sentence.of(desk.text)}</span>
            <span class="verb">"Mark words"</span>
          </button>
        </li>
      }
    </ol>
  }
}

view Changes() {
  live corrected = desk.items.filter(item => item.was is not none)

  if not @corrected.is_empty() {
    <h3>"Corrections accepted"</h3>
    <ul class="changes">
      for item in @corrected {
        <li>
          <button class="plain prose" on.click={selection.select(item.index)}>
            <del>{item.was else ""}</del>" {item.words}"
          </button>
        </li>
      }
    </ul>
  }
}
