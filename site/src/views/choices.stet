// The possible sources of a claim that hasn't been confirmed.
import ../desk
import ../links/explain
import ../links/source { Source }
import ../links/verdict { Link }
import ../selection
import ../stories/doubts
import ../stories/review { Item }
import ../tables/table { Table }
import ../words/meanings
import ../words/wording { Wording }
import ./keys

pub view Choices(item: Item, said: Wording) {
  var shows_all = false
  live shown = if @shows_all {
    item.proposals.size
  } else {
    min(keys.numbered, item.proposals.size)
  }

  <p class="guidance">{guidance(item)}</p>
  <ol class="choices">
    for position in 0..@shown {
      <li><Choice link={item.proposals[position].link} said={said} number={position + 1}/></li>
    }
  </ol>
  if @shown < item.proposals.size {
    <button class="link" on.click={@shows_all = true}>"Show all {item.proposals.size}"</button>
  }
}

fn guidance(item: Item) -> Text {
  if item.said() is some(said) and meanings.is_comparison(said) {
    return "Choose “Link by hand”, and pick the two numbers to compare."
  }

  match item.proposals.size {
    0 => "Nothing in the table matches this. It may come from somewhere else, or be a mistake."
    1 => match doubts.about_sole_source(item) {
      some(doubt) => "One source matches, but {doubt.reason}"
      none => "One source matches."
    }
    else => "{item.proposals.size} sources match. Which one did the story mean?"
  }
}

view Choice(link: Link, said: Wording, number: Int) {
  <button
    class="plain choice"
    aria-label="Confirm {explain.title(link.source)}"
    on.click={selection.confirm(link)}
    on.pointerenter={selection.preview(copy link.source)}
    on.pointerleave={selection.preview(none)}
    on.focus={selection.preview(copy link.source)}
    on.blur={selection.preview(none)}
  >
    <span class="kind">{explain.kind(link.source)}</span>
    <span class="what">
      <b>{explain.title(link.source)}</b>
      <small>{where_it_matches(link, said)}</small>
    </span>
    <span class="verb">"Confirm"</span>
    if number <= keys.numbered { <kbd class="wide-only">"{number}"</kbd> }
  </button>
}

fn where_it_matches(link: Link, said: Wording) -> Text {
  original = desk.original else return ""
  if desk.revised is some(revised) and verdict.judge_in(original, said, link) is not :holds {
    return "{working(link.source, said, revised)}, as revised"
  }

  working(link.source, said, original)
}

pub fn working(of: Source, said: Wording, in_table: Table) -> Text {
  value = of.value(in_table) catch problem { return explain.problem(problem) }
  explain.working(value, said)
}
