// Puts together all that the page knows of each claim: its status, sources, corrections and
// warnings.
import ../links/verdict { Link }
import ../proposals/layout { Layout }
import ../proposals/proposals { Proposal }
import ../proposals/years { Years }
import ../tables/table { Table }
import ../words/finder
import ../words/meanings
import ../words/quotations
import ../words/sentences { Span }
import ../words/style { Style }
import ../words/wording { Wording }
import ./correcting
import ./doubts
import ./judging { Status }
import ./placing { Mention }
import ./story { Story }
import ./warnings { Warning }

pub data Item {
  key index: Int,
  words: Text,
  // Only the editor's own claims have one.
  meaning: Text?,
  was: Text?,
  sentence: Span,
  // These come just after a figure, and are in some heading too.
  years: Years,
  status: Status,
  link: Link?,
  proposals: List<Proposal>,
  corrections: List<Text>,
  is_quoted: Bool,
  // These are about its first correction.
  warnings: List<Warning>,
}

pub fn Item.said(self) -> Wording? { meanings.said(@words, @meaning) }

pub fn Item.may_be_year(self) -> Bool {
  @said() is some(:quantity(said)) and finder.may_be_year(said)
}

// Whether it has just one proposal, and nothing casts doubt on that.
pub fn Item.is_clear(self) -> Bool {
  @status == :proposed and doubts.about_sole_source(self) is none
}

// Whether its correction can be accepted with all the others. One in a quotation would put words in
// someone's mouth, and one with a warning may leave nonsense.
pub fn Item.is_routine(self) -> Bool {
  @status == :broken and not @corrections.is_empty() and not @is_quoted and @warnings.is_empty()
}

pub fn Item.needs_attention(self) -> Bool { @status.is_open or @status.is_wrong }

// Whether an item says of a claim just what's so in this table.
pub spec fn Item.describes(self, of: Story, index: Int, original: Table, latest: Table) -> Bool {
  it = of.claims.get(index) else return false
  @index == index
    and @words == it.words
    and @meaning == it.mark?.meaning
    and (it.mark is none or @corrections.is_empty())
    and @status == judging.status(it, @proposals.size, latest)
    and @link == (if it.decision is :confirmed(link) { some(link) } else { none })
    and (every offered in @corrections { correcting.would_hold(offered, @link, latest) })
    and @is_quoted == warnings.is_in_quotation(of, index)
    and (if @corrections.first() is some(best) {
      @warnings.is_empty()
        == (warnings.is_unwarned(@words, best, @link, original, latest)
          and not warnings.is_beside_wrong_mark(of, index, latest))
    })
}

// Judges each claim against the latest table.
pub fn review(
  of: Story,
  all: [Mention],
  proposed: [List<Proposal>],
  original: Table,
  latest: Table,
) -> List<Item> {
  claim result.size == of.claims.size
  claim every index, item in result {
    item.describes(of, index, original, latest) and item.proposals == proposed.get(index)
  }

  (text, spans) = (of.text(), of.spans())
  (quoted, shape) = (quotations.find(text), Layout.of(original))
  doubtful = warnings.with_wrong_marks(sentences.sentences(text), of, latest)
  style = Style.of(of.claims.filter_map(it => wording.parse(it.was else it.words)))
  in_headings = years.in_headings(original) + years.in_headings(latest)
  List.filled_by(of.claims.size, index => {
    it = of.claims[index]
    standing = judging.status(it, proposed[index].size, latest)
    link = if it.decision is :confirmed(chosen) { some(chosen) } else { none }
    offers = if it.mark is none and standing is :broken | :loose and link is some(chosen) {
      correcting.offers(it.words, chosen, latest, correcting.setting(text, all[index], style))
    } else {
      []
    }

    is_quoted = quoted.any(quotation => quotation.has(spans[index].start))
    is_beside_mark = doubtful.any(sentence => sentence.has(spans[index].start))

    // These steps keep the proof short.
    prove is_quoted == warnings.is_in_quotation(of, index)
    prove is_beside_mark == warnings.is_beside_wrong_mark(of, index, latest)

    Item {
      index,
      words: it.words,
      meaning: it.mark?.meaning,
      was: it.was,
      sentence: all[index].sentence,
      years: all[index].years.among(in_headings),
      status: standing,
      link,
      proposals: proposed[index],
      corrections: offers,
      is_quoted,
      warnings: if link is some(chosen) and offers.first() is some(best) {
        var found = warnings.about(it.words, best, chosen, original, shape, latest)
        if is_beside_mark { found.push(:beside_mark) }
        found
      } else {
        []
      },
    }
  })
}
