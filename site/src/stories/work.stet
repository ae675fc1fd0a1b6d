// All that's saved of the editor's work. Other files can't write its fields, so a handler can only
// change it by these methods, and the type's claims cover any that's added later.
import json { Json }
import ../links/verdict { Link }
import ../old_work/row_positions
import ../old_work/ups_and_downs
import ../tables/reader
import ../tables/table { Rename, Table }
import ../tables/totals { Answer }
import ../words/sentences { Span }
import ./bulk
import ./correcting
import ./editing
import ./marking
import ./repeats
import ./review { Item }
import ./story { Claim, Story, is_kept }

// A table's text, and the name of the file that it came from.
pub data Sheet { name: Text = "", text: Text = "" }

pub type Work {
  pub readonly story: Story = Story(),
  pub readonly original: Sheet = Sheet {},
  pub readonly revised: Sheet = Sheet {},
  pub readonly renames: List<Rename> = [],
  pub readonly answers: List<Answer> = [],
  // These two names are in saved work, so they stay. This is false if it needs the mend in
  // old_work/ups_and_downs.stet.
  is_upgraded: Bool = false,
  // This is false if it needs the one in old_work/row_positions.stet.
  is_relinked: Bool = false,
  // This is the story as it was when the first revision came.
  early_text: Text = "",
}
  // Only the editor's choice and a sole source confirm a claim or its repeats. Rewriting and
  // marking change which claims there are, and have their own claims.
  claim every method except [
    confirm,
    confirm_clear_matches,
    confirm_with_repeats,
    mark,
    retype,
    submit,
    unmark,
  ] {
    @story.claims.size == (old self).story.claims.size and every index, it in @story.claims {
      it.decision is not :confirmed(_)
        or is_kept((old self).story.claims[index].decision, it.decision)
    }
  }
  // Apart from those, only a correction changes a link, and then only its rounding.
  claim every method except [
    accept,
    accept_routine_corrections,
    confirm,
    confirm_clear_matches,
    confirm_with_repeats,
    mark,
    retype,
    submit,
    unmark,
  ] {
    @story.claims.size == (old self).story.claims.size and every index, it in @story.claims {
      it.decision is not :confirmed(_) or it.decision == (old self).story.claims[index].decision
    }
  }
  // Only a correction and her own rewriting or retyping change the text.
  claim every method except [accept, accept_routine_corrections, retype, submit] {
    @story.characters() == (old self).story.characters()
  }
  // No correction touches the words that she marked, nor does anything else but her own editing.
  claim every method except [mark, retype, submit, unmark] {
    @story.claims.size == (old self).story.claims.size
      and every index, it in (old self).story.claims {
        it.mark is none
          or (@story.claims[index].words == it.words and @story.claims[index].mark == it.mark)
      }
  }
  // Words that read as a rank may be about something else, so they only change one at a time.
  claim every method except [accept, mark, retype, submit, unmark] {
    @story.claims.size == (old self).story.claims.size
      and every index, it in (old self).story.claims {
        not it.is_rank() or @story.claims[index].words == it.words
      }
  }

pub Work is Json

pub fn Work.new() -> Work {
  claim result.story.claims.is_empty()

  Work {}
}

// Mends what an earlier page saved. Each mend is only made once, and its flag records that.
pub fn Work.opened(self) -> Work {
  claim any named: Story {
    (named == @story or (not @is_relinked and row_positions.changes_only_sources(@story, named)))
      and (result.story == named
        or (not @is_upgraded and ups_and_downs.keeps_text_and_links(named, result.story)))
  }

  claim result.original == @original and result.revised == @revised
  claim not @is_relinked or (result.renames == @renames and result.answers == @answers)

  var now = Work { ..self, is_relinked: true, is_upgraded: true }
  if not @is_relinked {
    row_positions.mend(
      edit now.story,
      edit now.renames,
      edit now.answers,
      @original.text,
      @revised.text,
    )
  }

  // This has to come second. It picks a figure's rounding by judging its link, and a link that
  // still went by a position would find no cell, and lose its rounding.
  if not @is_upgraded { ups_and_downs.mend(edit now.story, @original.text) }
  now
}

// Takes a new or edited story, and the sheet that the table was read from.
pub fn Work.submit(edit self, text: Str, sheet: Sheet, from: Table) {
  claim @story.characters() == text.bytes
  claim every it in @story.claims { editing.is_inherited(it.decision, old @story) }

  @story = editing.rewrite(@story, text, from, is_late: not @revised.text.is_empty())
  @original = sheet
}

pub fn Work.revise(edit self, sheet: Sheet, second: Table) {
  claim @story == old @story and @revised == sheet

  if @revised.text.is_empty() { @early_text = @story.text() }
  @revised = sheet

  // A new name that this revision doesn't use mustn't come back to life in a later one.
  @renames.retain(
    each => second.has(each.axis, each.revised)
      and not second.names(each.axis).any(name => name.equals_no_case_ascii(each.original))
  )
}

pub fn Work.rename(edit self, renamed: Rename) { @renames.push(renamed) }

// Records whether a row is the total, in place of anything that she said of it before.
pub fn Work.answer(edit self, given: Answer) {
  @answers.retain(earlier => not earlier.row.equals_no_case_ascii(given.row))
  @answers.push(given)
}

pub fn Work.question(self, original: Table, latest: Table) -> Text? {
  totals.question(original, latest, @answers)
}

pub fn Work.confirm(edit self, index: Int, link: Link) {
  claim @story.claims == (old @story.claims).with_item_at(index, Claim {
    ..(old @story.claims)[index],
    decision: :confirmed(link),
  })

  @story.decide(index, :confirmed(link))
}

// She has settled it already, or it has several possible sources, or may have.
spec fn is_hers_to_decide(it: Claim, item: Item) -> Bool {
  it.decision is not :open
    or item.proposals.size > 1
    or any proposal in item.proposals { proposal.may_have_rivals }
}

// Returns how many repeats it confirmed.
pub fn Work.confirm_with_repeats(
  edit self,
  index: Int,
  link: Link,
  items: [Item],
  original: Table,
  latest: Table,
) -> Int {
  claim @story.claims[index] == Claim { ..(old @story.claims)[index], decision: :confirmed(link) }
  claim any chosen: Story {
    chosen.claims == (old @story.claims).with_item_at(index, @story.claims[index])
      and repeats.confirms_only_repeats(chosen, @story, [index], items, original, latest)
  }

  claim every other, it in old @story.claims {
    other == index or not is_hers_to_decide(it, items[other]) or @story.claims[other] == it
  }

  @confirm(index, link)
  repeats.confirm(edit @story, [index], items, original, latest)
}

pub fn Work.dismiss(edit self, index: Int) { @story.decide(index, :dismissed) }

pub fn Work.reopen(edit self, index: Int) { @story.decide(index, :open) }

pub fn Work.mark(edit self, run: Span, meaning: Str) fails marking.Refusal {
  claim marking.settles_nothing(old @story, @story)

  early_text = if @revised.text.is_empty() { none } else { some(@early_text) }
  @story = marking.mark(@story, run, meaning, early_text: early_text)
}

pub fn Work.retype(edit self, index: Int, words: Str, meaning: Str, latest: Table)
    fails marking.Refusal {
  claim if succeeds {
    marking.retypes_only(old @story, @story, index, words)
  } else {
    self == old self
  }

  @story = marking.retype(@story, index, words, meaning, latest)
}

pub fn Work.unmark(edit self, index: Int, original: Table) {
  claim marking.settles_nothing(old @story, @story)

  @story = marking.unmark(@story, index, original)
}

// Returns how many repeats it confirmed, apart from those that were clear matches themselves.
pub fn Work.confirm_clear_matches(edit self, items: [Item], original: Table, latest: Table) -> Int {
  // Nothing is done in bulk while a row may be a total.
  claim if (old self).question(original, latest) is none {
    any matched: Story {
      bulk.confirms_only_sole_sources(old @story, matched, items)
        and repeats.confirms_only_repeats(
          matched,
          @story,
          bulk.clear_indexes(items),
          items,
          original,
          latest,
        )
    }
  } else {
    self == old self
  }

  claim every index, it in old @story.claims {
    @story.claims[index] == it or not is_hers_to_decide(it, items[index])
  }

  if @question(original, latest) is not none { return 0 }
  bulk.confirm_clear_matches(edit @story, items)
  repeats.confirm(edit @story, bulk.clear_indexes(items), items, original, latest)
}

pub fn Work.accept(edit self, index: Int, correction: Str, latest: Table) {
  require @story.claims[index].mark is none
  claim @story.characters()
    == (old @story).head(index) + correction.bytes + (old @story).tail(index)
  claim every other, it in @story.claims { other == index or it == (old @story.claims)[other] }

  correcting.accept(edit @story, index, correction, latest)
}

pub fn Work.accept_routine_corrections(edit self, original: Table, latest: Table) {
  claim bulk.corrects_only_broken_claims(old @story, @story, original, latest)
  claim (old self).question(original, latest) is none or self == old self

  if @question(original, latest) is not none { return }
  bulk.accept_routine_corrections(edit @story, original, latest)
}
