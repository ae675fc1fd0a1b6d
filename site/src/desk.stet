// The editor's work, which is saved in the browser, and all that follows from it.
import storage
import extra/undo
import ./links/verdict { Link }
import ./proposals/naming
import ./proposals/proposals { Search }
import ./stories/marking
import ./stories/placing
import ./stories/review
import ./stories/sourcing
import ./stories/unchecked
import ./stories/work { Sheet, Work }
import ./tables/reader
import ./tables/revision
import ./tables/table { Rename, Table }
import ./tables/totals { Answer }
import ./words/sentences { Span }

live saved = storage.slot("work", Work(), on.outside_change: @history.clear())
live current = @saved.value.opened()

// This is cleared when another tab saves, or Undo would erase that tab's work.
var history = undo.History<Work>.new(max_steps: 200)

pub live can_undo = @history.can_undo()
pub live can_redo = @history.can_redo()

pub live story = @current.story
pub live text = @story.text()
pub live original_sheet = @current.original
pub live marked_totals = totals.marked(@current.answers)
pub live original = read(@original_sheet.text)
pub live revised_sheet = @current.revised
pub live renames = @current.renames
pub live revised = if @original is some(first) { read_revision(first) } else { none }

// Claims are judged against this table.
pub live latest = @revised else @original

// This is the row that may be a total, until the editor has said.
pub live total_question = if @original is some(first) and @latest is some(newest) {
  @current.question(first, newest)
} else {
  none
}

pub live former_texts = if @original is some(first) and @revised is some(second) {
  revision.former_texts(first, second)
} else {
  []
}

live mentions = placing.mentions(@story)

live named_rows = if @original is some(first) { naming.rows_in(@text, first, @revised) } else { [] }
live original_search = @original.map(from => Search(from, @named_rows))

// The revision is only searched once there are words that may have been written from it.
live has_late_words = @mentions.any(mention => mention.is_late)

live revised_search = if @has_late_words {
  @revised.map(from => Search(from, @named_rows))
} else {
  none
}

live proposed = if @original_search is some(search) {
  sourcing.propose(@text, @mentions, @named_rows, search, @revised_search)
} else {
  []
}

pub live items = if @original is some(first) and @latest is some(newest) {
  review.review(@story, @mentions, @proposed, first, newest)
} else {
  []
}

live about_changes = if @original is some(first) and @revised is some(second) {
  unchecked.about_changes(@text, @named_rows, first, second)
} else {
  []
}

pub live unchecked_sentences = unchecked.among(@about_changes, @items)

// Those sentences don't stop an all-clear, but each one ends with this.
pub live caveat: Text = if @is_finished and not @unchecked_sentences.is_empty() {
  ", but {@unchecked_sentences.size.with_noun("sentence is", "sentences are")} unchecked"
} else {
  ""
}

pub live is_finished = @revised is not none
  and @total_question is none
  and not @items.any(item => item.needs_attention())

fn read(sheet: Str) -> Table? {
  reader.read(sheet, totals: @marked_totals) catch _ { return none }
}

fn read_revision(first: Table) -> Table? {
  read_revised(@revised_sheet.text, first) catch _ { return none }
}

fn read_revised(sheet: Str, first: Table) -> Table fails reader.Unreadable {
  reader.read_revision(sheet, first, totals: @marked_totals, renames: @renames)
}

fn change(make_change: fn(edit Work)) {
  var work = copy @current
  @history.change(edit work, it => make_change(edit it))
  @saved.set(work)
}

pub fn go_back() {
  var work = copy @current
  if @history.undo(edit work) { @saved.set(work) }
}

pub fn go_forward() {
  var work = copy @current
  if @history.redo(edit work) { @saved.set(work) }
}

pub fn clear() { change(work => work = Work()) }

// Takes a new or edited story, and the table that it was written from.
pub fn submit(story_text: Str, sheet: Sheet) fails reader.Unreadable {
  from = reader.read(sheet.text, totals: @marked_totals)
  change(work => work.submit(story_text, sheet, from))
}

pub fn revise(sheet: Sheet) fails reader.Unreadable {
  // The story may have been cleared while the file was being read.
  second = read_revised(sheet.text, @original else return)
  change(work => work.revise(sheet, second))
}

pub fn rename(renamed: Rename) { change(work => work.rename(renamed)) }

pub fn answer(given: Answer) { change(work => work.answer(given)) }

pub fn confirm(index: Int, link: Link) { change(work => work.confirm(index, link)) }

// Returns how many repeats it confirmed.
pub fn confirm_with_repeats(index: Int, link: Link) -> Int {
  (first, newest) = (copy (@original else return 0), copy (@latest else return 0))
  shown = copy @items
  var count = 0
  change(work => count = work.confirm_with_repeats(index, link, shown, first, newest))
  count
}

pub fn dismiss(index: Int) { change(work => work.dismiss(index)) }

pub fn reopen(index: Int) { change(work => work.reopen(index)) }

pub fn mark(run: Span, meaning: Str) fails marking.Refusal {
  var marked = copy @current
  marked.mark(run, meaning)
  change(work => work = copy marked)
}

pub fn retype(index: Int, words: Str, meaning: Str) fails marking.Refusal {
  var retyped = copy @current
  retyped.retype(index, words, meaning, @latest else return)
  change(work => work = copy retyped)
}

pub fn unmark(index: Int) {
  first = copy (@original else return)
  change(work => work.unmark(index, first))
}

// Returns how many repeats it confirmed.
pub fn confirm_clear_matches() -> Int {
  (first, newest) = (copy (@original else return 0), copy (@latest else return 0))
  shown = copy @items
  var count = 0
  change(work => count = work.confirm_clear_matches(shown, first, newest))
  count
}

pub fn accept(index: Int, correction: Str) {
  newest = copy (@latest else return)
  change(work => work.accept(index, correction, newest))
}

pub fn accept_routine_corrections() {
  (first, newest) = (copy (@original else return), copy (@latest else return))
  change(work => work.accept_routine_corrections(first, newest))
}
