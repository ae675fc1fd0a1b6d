// The corrections that a claim is offered, and what accepting one does to the story.
import ../links/corrections
import ../links/drafts { Setting }
import ../links/rounding
import ../links/verdict { Link }
import ../tables/table { Table }
import ../words/scanner { Scanner }
import ../words/style { Style }
import ../words/trend
import ../words/wording
import ./placing { Mention }
import ./story { Story, is_kept }

pub spec fn would_hold(words: Str, link: Link?, latest: Table) -> Bool {
  opaque

  link is some(chosen)
    and chosen.source.value(latest) returns value
    and corrections.is_true(words, chosen, value)
}

pub fn offers(words: Str, link: Link, latest: Table, place: Setting) -> List<Text> {
  claim every offered in result { would_hold(offered, link, latest) }

  value = link.source.value(latest) catch problem {
    if problem is :did_not_move(_, _) { return [] }
    panic("any other claim with a verdict has a value")
  }

  corrections.corrections(words, link, value, place)
}

pub fn setting(text: Str, mention: Mention, style: Style) -> Setting {
  Setting {
    style,
    opens_sentence: mention.span.start == mention.sentence.start,
    precedes_the: Scanner(text, at: mention.span.end).is_before(["the", "all", "its", "their"]),
    follows_trend: trend.is_just_before(Scanner(text, at: mention.span.start)),
  }
}

// Puts a correction in, and holds its claim to the rounding of the new words.
pub fn accept(edit of: Story, index: Int, correction: Str, latest: Table) {
  require 0 <= index < of.claims.size

  spec was = (old of).claims[index]
  claim of.characters() == (old of).head(index) + correction.bytes + (old of).tail(index)
  claim of.claims.size == old of.claims.size and of.ending == old of.ending
  claim every other, it in of.claims { other == index or it == (old of).claims[other] }
  claim of.claims[index].before == was.before and of.claims[index].words == correction
  claim is_kept(was.decision, of.claims[index].decision) and of.claims[index].mark == was.mark

  // The tighter rounding never breaks the correction.
  claim if was.decision is :confirmed(link) and of.claims[index].decision is :confirmed(tighter) {
    tighter == link or would_hold(correction, tighter, latest)
  }

  of.accept(index, correction)
  if of.claims[index].decision is :confirmed(link) {
    of.decide(index, :confirmed(tightened(link, correction, latest)))
  }
}

// The link with the rounding that these words would get if they were newly linked, if that's
// tighter.
fn tightened(link: Link, words: Str, latest: Table) -> Link {
  claim result.source == link.source and result.is_reversed == link.is_reversed
  claim result.rounded_zeros <= link.rounded_zeros

  // It's only changed to one at which the words hold, and they hold at none that's tighter still.
  claim result == link or would_hold(words, result, latest)
  claim if wording.parse(words) is some(said) and link.source.value(latest) returns value {
    every rounded_zeros in rounding.usual_zeros(said)..result.rounded_zeros {
      not corrections.is_true(words, Link { ..link, rounded_zeros }, value)
    }
  }

  said = wording.parse(words) else return link
  (fewest, most) = (rounding.usual_zeros(said), link.rounded_zeros - 1)
  Link {
    ..link,
    rounded_zeros: rounding.tightest(said, link, latest, fewest, most) else return link,
  }
}
