// Where each claim of a story stands.
import ../links/corrections
import ../links/drafts { Setting }
import ../links/rounding
import ../links/verdict { Link, Verdict }
import ../proposals/layout { Layout }
import ../proposals/proposals { Proposal }
import ../proposals/years { Years }
import ../tables/table { Table }
import ../words/finder
import ../words/meanings
import ../words/quotations
import ../words/scanner { Scanner }
import ../words/sentences { Span }
import ../words/style { Style }
import ../words/trend
import ../words/wording { Wording }
import ./doubts
import ./placing { Mention }
import ./story { Claim, Decision, Story, is_kept }
import ./warnings { Warning }

pub table Status | label: Str           | is_open: Bool | is_wrong: Bool {
  proposed       | "Proposed"           | true          | false
  ambiguous      | "Choose a source"    | true          | false
  unsourced      | "No source found"    | true          | false
  holds          | "Holds"              | false         | false
  loose          | "Holds, loosely"     | false         | false
  broken         | "Broken"             | false         | true
  unknown        | "Can't be checked"   | false         | true
  dismissed      | "Not from the table" | false         | false
}

// Whether the editor is told this only of a claim with that verdict, and of every such claim.
spec fn Status.reports(self, found: Verdict) -> Bool {
  (@label == "Holds") == (found is :holds)
    and (@label == "Holds, loosely") == (found is :loose)
    and (@label == "Broken") == (found is :broken)
    and @is_wrong == (found is :broken | :unknown(_))
}

pub fn status(it: Claim, source_count: Int, in_table: Table) -> Status {
  // A claim gets no verdict until it's confirmed, and one with several sources is waiting for that.
  claim result.is_open == (it.decision is :open)
  claim if it.decision is :open and source_count > 1 { result == :ambiguous }
  claim (result == :proposed) == (it.decision is :open and source_count == 1)
  claim (result == :dismissed) == (it.decision is :dismissed)

  // A confirmed claim is marked with the verdict on its own words, or their meaning, and its link.
  claim if it.decision is :confirmed(link) {
    match it.said() {
      some(said) => result.reports(verdict.judge_in(in_table, said, link))
      none => result == :unknown
    }
  }

  match it.decision {
    :dismissed => :dismissed
    :open => if source_count == 0 {
      :unsourced
    } else if source_count == 1 {
      :proposed
    } else {
      :ambiguous
    }
    :confirmed(link) => match verdict.judge_in(in_table, it.said() else return :unknown, link) {
      :holds => :holds
      :loose => :loose
      :broken => :broken
      :unknown(_) => :unknown
    }
  }
}

// Her claim gets the verdict that its meaning would get, written in the story with the same link.
pub proof fn a_meaning_is_judged_as_if_written(it: Claim, source_count: Int, in_table: Table) {
  claim if it.mark is some(own) and wording.parse(own.meaning) is not none {
    status(it, source_count, in_table)
      == status(Claim { words: own.meaning, decision: it.decision }, source_count, in_table)
  }
}

pub data Item {
  key index: Int,
  words: Text,
  // Only the editor's own claims have one.
  meaning: Text?,
  was: Text?,
  sentence: Span,
  // These come just after a figure, and are in some heading too.
  years: Years,
  status: Status,
  link: Link?,
  proposals: List<Proposal>,
  corrections: List<Text>,
  is_quoted: Bool,
  // These are about its first correction.
  warnings: List<Warning>,
}

pub fn Item.said(self) -> Wording? { meanings.said(@words, @meaning) }

pub fn Item.may_be_year(self) -> Bool {
  @said() is some(:quantity(said)) and finder.may_be_year(said)
}

// Whether it has just one proposal, and nothing casts doubt on that.
pub fn Item.is_clear(self) -> Bool {
  @status == :proposed and doubts.about_sole_source(self) is none
}

// Whether its correction can be accepted with all the others. One in a quotation would put words in
// someone's mouth, and one with a warning may leave nonsense.
pub fn Item.is_routine(self) -> Bool {
  @status == :broken and not @corrections.is_empty() and not @is_quoted and @warnings.is_empty()
}

pub fn Item.needs_attention(self) -> Bool { @status.is_open or @status.is_wrong }

// Whether an item says of a claim just what's so in this table.
pub spec fn Item.describes(self, of: Story, index: Int, original: Table, latest: Table) -> Bool {
  it = of.claims.get(index) else return false
  @index == index
    and @words == it.words
    and @meaning == it.mark?.meaning
    and (it.mark is none or @corrections.is_empty())
    and @status == status(it, @proposals.size, latest)
    and @link == (if it.decision is :confirmed(link) { some(link) } else { none })
    and (every offered in @corrections { would_hold(offered, @link, latest) })
    and @is_quoted == is_in_quotation(of, index)
    and (if @corrections.first() is some(best) {
      @warnings.is_empty()
        == (is_unwarned(@words, best, @link, original, latest)
          and not is_beside_wrong_mark(of, index, latest))
    })
}

pub spec fn is_unwarned(
  words: Str,
  correction: Str,
  link: Link?,
  original: Table,
  latest: Table,
) -> Bool {
  opaque

  claim not result or wording.parse(words) is not some(:rank(_))

  link is some(chosen)
    and warnings.about(words, correction, chosen, original, Layout.of(original), latest).is_empty()
}

pub spec fn would_hold(words: Str, link: Link?, latest: Table) -> Bool {
  opaque

  link is some(chosen)
    and chosen.source.value(latest) returns value
    and corrections.is_true(words, chosen, value)
}

pub spec fn is_in_quotation(of: Story, index: Int) -> Bool {
  0 <= index < of.claims.size and any quotation in quotations.find(of.text()) {
    quotation.start <= of.head(index).size < quotation.end
  }
}

// Whether the claim's sentence has one of the editor's own that's broken or can't be checked.
pub spec fn is_beside_wrong_mark(of: Story, index: Int, latest: Table) -> Bool {
  0 <= index < of.claims.size and any sentence in sentences.sentences(of.text()) {
    sentence.start <= of.head(index).size < sentence.end and has_wrong_mark(sentence, of, latest)
  }
}

spec fn has_wrong_mark(sentence: Span, of: Story, latest: Table) -> Bool {
  any index, it in of.claims {
    is_wrong_mark(it, latest) and sentence.start <= of.head(index).size < sentence.end
  }
}

fn is_wrong_mark(it: Claim, latest: Table) -> Bool {
  it.mark is not none and status(it, 0, latest).is_wrong
}

fn with_wrong_marks(all: [Span], of: Story, latest: Table) -> List<Span> {
  claim every sentence in all { result.has(sentence) == has_wrong_mark(sentence, of, latest) }
  claim every sentence in result { all.has(sentence) }

  var found = List<Span>()
  for index, span in of.spans() {
    invariant every sentence in found { all.has(sentence) }

    // It has the sentences of the wrong marks so far.
    invariant every sentence in all {
      found.has(sentence) == any done in 0..index {
        is_wrong_mark(of.claims[done], latest)
          and sentence.start <= of.head(done).size < sentence.end
      }
    }

    if is_wrong_mark(of.claims[index], latest) {
      found += all.filter(sentence => sentence.has(span.start))
    }
  }

  found
}

// Judges each claim against the latest table.
pub fn review(
  of: Story,
  all: [Mention],
  proposed: [List<Proposal>],
  original: Table,
  latest: Table,
) -> List<Item> {
  claim result.size == of.claims.size
  claim every index, item in result {
    item.describes(of, index, original, latest) and item.proposals == proposed.get(index)
  }

  (text, spans) = (of.text(), of.spans())
  (quoted, shape) = (quotations.find(text), Layout.of(original))
  doubtful = with_wrong_marks(sentences.sentences(text), of, latest)
  style = Style.of(of.claims.filter_map(it => wording.parse(it.was else it.words)))
  in_headings = years.in_headings(original) + years.in_headings(latest)
  List.filled_by(of.claims.size, index => {
    it = of.claims[index]
    standing = status(it, proposed[index].size, latest)
    link = if it.decision is :confirmed(chosen) { some(chosen) } else { none }
    offers = if it.mark is none and standing is :broken | :loose and link is some(chosen) {
      corrections_for(it.words, chosen, latest, setting(text, all[index], style))
    } else {
      []
    }

    is_quoted = quoted.any(quotation => quotation.has(spans[index].start))
    is_beside_mark = doubtful.any(sentence => sentence.has(spans[index].start))

    // These steps keep the proof short.
    prove is_quoted == is_in_quotation(of, index)
    prove is_beside_mark == is_beside_wrong_mark(of, index, latest)

    Item {
      index,
      words: it.words,
      meaning: it.mark?.meaning,
      was: it.was,
      sentence: all[index].sentence,
      years: all[index].years.among(in_headings),
      status: standing,
      link,
      proposals: proposed[index],
      corrections: offers,
      is_quoted,
      warnings: if link is some(chosen) and offers.first() is some(best) {
        var found = warnings.about(it.words, best, chosen, original, shape, latest)
        if is_beside_mark { found.push(:beside_mark) }
        found
      } else {
        []
      },
    }
  })
}

fn corrections_for(words: Str, link: Link, latest: Table, place: Setting) -> List<Text> {
  claim every offered in result { would_hold(offered, link, latest) }

  value = link.source.value(latest) catch problem {
    if problem is :did_not_move(_, _) { return [] }
    panic("any other claim with a verdict has a value")
  }

  corrections.corrections(words, link, value, place)
}

// Puts a correction in, and holds its claim to the rounding of the new words.
pub fn accept(edit of: Story, index: Int, correction: Str, latest: Table) {
  require 0 <= index < of.claims.size

  spec was = (old of).claims[index]
  claim of.characters() == (old of).head(index) + correction.bytes + (old of).tail(index)
  claim of.claims.size == old of.claims.size and of.ending == old of.ending
  claim every other, it in of.claims { other == index or it == (old of).claims[other] }
  claim of.claims[index].before == was.before and of.claims[index].words == correction
  claim is_kept(was.decision, of.claims[index].decision) and of.claims[index].mark == was.mark

  // The tighter rounding never breaks the correction.
  claim if was.decision is :confirmed(link) and of.claims[index].decision is :confirmed(tighter) {
    tighter == link or would_hold(correction, tighter, latest)
  }

  of.accept(index, correction)
  if of.claims[index].decision is :confirmed(link) {
    of.decide(index, :confirmed(tightened(link, correction, latest)))
  }
}

// The link with the rounding that these words would get if they were newly linked, if that's
// tighter.
fn tightened(link: Link, words: Str, latest: Table) -> Link {
  claim result.source == link.source and result.is_reversed == link.is_reversed
  claim result.rounded_zeros <= link.rounded_zeros

  // It's only changed to one at which the words hold, and they hold at none that's tighter still.
  claim result == link or would_hold(words, result, latest)
  claim if wording.parse(words) is some(said) and link.source.value(latest) returns value {
    every rounded_zeros in rounding.usual_zeros(said)..result.rounded_zeros {
      not corrections.is_true(words, Link { ..link, rounded_zeros }, value)
    }
  }

  said = wording.parse(words) else return link
  (fewest, most) = (rounding.usual_zeros(said), link.rounded_zeros - 1)
  Link {
    ..link,
    rounded_zeros: rounding.tightest(said, link, latest, fewest, most) else return link,
  }
}

fn setting(text: Str, mention: Mention, style: Style) -> Setting {
  Setting {
    style,
    opens_sentence: mention.span.start == mention.sentence.start,
    precedes_the: Scanner(text, at: mention.span.end).is_before(["the", "all", "its", "their"]),
    follows_trend: trend.is_just_before(Scanner(text, at: mention.span.start)),
  }
}
