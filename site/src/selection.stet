// The claim that the editor is looking at, and what she can do to it.
import unicode
import widgets/toasts
import ./desk
import ./links/source { Source }
import ./links/verdict { Link }
import ./stories/attention
import ./stories/marking
import ./stories/story { Claim }
import ./words/sentences { Span }

var index: Int? = none

// The proposal that the pointer or the focus is on.
var previewed: Source? = none

pub var is_editing = false

// She's picking words out of the story. No claim is chosen meanwhile.
pub var is_marking = false

pub live item = if @index is some(at) { desk.items.get(at) } else { none }

// The source whose cells the table lights up.
pub live shown_source =
  @previewed else @item?.link?.source else @item?.proposals.first()?.link.source

pub fn select(chosen: Int?) {
  (@index, @previewed, @is_marking) = (chosen, none, false)
  if chosen is some(at) { Window.scroll_into_view("claim-{at}") }
}

pub fn preview(found: Source?) { @previewed = found }

// Goes on to the next claim or back to the last, round the ends.
pub fn step(by: Int) {
  if desk.items.is_empty() { return }
  from = @index else if by > 0 { -1 } else { 0 }
  select((from + by).floor_mod(desk.items.size))
}

// Goes to the next claim that needs the editor, or to the overview if none does.
pub fn advance() {
  select(attention.next_needing_attention(desk.items, @index else -1))
}

pub fn relink(link: Link) { desk.confirm(@index else return, link) }

pub fn confirm(link: Link) {
  report_repeats(desk.confirm_with_repeats(@index else return, link))

  // A claim that turns out to be broken stays in view.
  if @item is some(now) and not now.needs_attention() { advance() }
}

pub fn report_repeats(count: Int) {
  if count > 0 {
    toasts.show("Also confirmed {count.with_noun("repeat", "repeats")}.", kind: :success)
  }
}

pub fn dismiss() {
  desk.dismiss(@index else return)
  advance()
}

pub fn reopen() { desk.reopen(@index else return) }

pub fn accept(correction: Str) {
  desk.accept(@index else return, correction)
  advance()
}

pub fn start_marking() {
  select(none)
  @is_marking = true
}

pub fn mark(run: Span, meaning: Str) fails marking.Refusal {
  desk.mark(run, meaning)
  select(desk.story.spans().find(run))
}

pub fn retype(words: Str, meaning: Str) fails marking.Refusal {
  desk.retype(@index else return, unicode.trim(words), meaning)
}

pub fn unmark() {
  desk.unmark(@index else return)
  select(none)
}

pub fn undo() {
  before = copy desk.story.claims
  desk.go_back()
  show_what_changed(before)
}

pub fn redo() {
  before = copy desk.story.claims
  desk.go_forward()
  show_what_changed(before)
}

// A step that changed one claim selects it, and any other goes to the overview.
fn show_what_changed(before: [Claim]) {
  now = desk.story.claims
  changed = List.filled_by(now.size, at => at).filter(at => before.get(at) != now[at])
  select(if now.size == before.size and changed is [only] { only } else { none })
}

pub fn start_editing() { @is_editing = true }

pub fn stop_editing() { @is_editing = false }
