// The possible sources of a claim that hasn't been confirmed.
import ../desk
import ../links/explain
import ../links/source { Source }
import ../links/verdict { Link }
import ../selection
import ../stories/review { Item }
import ../tables/table { Table }
import ../words/meanings
import ../words/wording { Wording }
import ./keys

pub view Choices(item: Item, said: Wording) {
  var shows_all = false
  live shown = if @shows_all {
    item.proposals.size
  } else {
    min(keys.numbered, item.proposals.size)
  }

  <p class="guidance">{guidance(item)}</p>
  <ol class="choices">
    for position in 0..@shown {
      <li><Choice link={item.proposals[position].link} said={said} number={position + 1}/></li>
    }
  </ol>
  if @shown < item.proposals.size {
    <button class="link" on.click={@shows_all = true}>"Show all {item.proposals.size}"</button>
  }
}

fn guidance(item: Item) -> Text {
  if item.said() is some(said) and meanings.is_comparison(said) {
    return "Choose “Link by hand”, and pick the two numbers to compare."
  }

  match item.proposals.size {
    0 => "Nothing in the table matches this. It may come from somewhere else, or be a mistake."
    1 if item.is_clear() => "One source matches."
    1 if item.proposals[0].may_have_rivals => "One source matches, but there may be others. This table is too large to search in full, or two of its rows or columns have one name."
    1 if item.may_be_year() => "One source matches, but this number may be a year."
    1 if item.years.rule_out(item.proposals[0].link.source) =>
      "One source matches, but the story puts this figure in another year."
    1 => "One source matches, but the story doesn't name it here, so that may be chance."
    else => "{item.proposals.size} sources match. Which one did the story mean?"
  }
}

view Choice(link: Link, said: Wording, number: Int) {
  <button
    class="plain choice"
    aria-label="Confirm {explain.title(link.source)}"
    on.click={selection.confirm(link)}
    on.pointerenter={selection.preview(copy link.source)}
    on.pointerleave={selection.preview(none)}
    on.focus={selection.preview(copy link.source)}
    on.blur={selection.preview(none)}
  >
    <span class="kind">{explain.kind(link.source)}</span>
    <span class="what">
      <b>{explain.title(link.source)}</b>
      <small>{where_it_matches(link, said)}</small>
    </span>
    <span class="verb">"Confirm"</span>
    if number <= keys.numbered { <kbd class="wide-only">"{number}"</kbd> }
  </button>
}

fn where_it_matches(link: Link, said: Wording) -> Text {
  original = desk.original else return ""
  if desk.revised is some(revised) and verdict.judge_in(original, said, link) is not :holds {
    return "{working(link.source, said, revised)}, as revised"
  }

  working(link.source, said, original)
}

pub fn working(of: Source, said: Wording, in_table: Table) -> Text {
  value = of.value(in_table) catch problem { return explain.problem(problem) }
  explain.working(value, said)
}
