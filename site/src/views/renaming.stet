// Helps with a claim whose row or column isn't in the revision, in case it only has a new name.
import ../desk
import ../links/verdict { Link }
import ../selection
import ../tables/revision
import ../tables/table { Axis, Rename }

pub view Renaming(link: Link) {
  if missing(link) is some((axis, name))
      and desk.original is some(first)
      and desk.revised is some(second) {
    choices = revision.new_names(first, second, axis)
    if not choices.is_empty() {
      <RenameForm key="{axis.name} {name}" axis={axis} name={name} choices={choices}/>
    }
  }
}

fn missing(link: Link) -> (Axis, Text)? {
  _ = link.source.value(try desk.revised) catch problem {
    return match problem {
      :missing(axis, name) => (axis, name)
      :hidden_total(name) => (Axis.row, name)
      else => none
    }
  }

  none
}

view RenameForm(axis: Axis, name: Text, choices: List<Text>) {
  var position = 0

  fn submit() {
    desk.rename(Rename { axis, original: name, revised: choices.get(@position) else return })
    if selection.item is some(item) and not item.needs_attention() { selection.advance() }
  }

  <form class="renaming" on.submit={submit()}>
    <label for="new-name">"Is “{name}” now called"</label>
    <select id="new-name" value={edit @position}>
      for at, choice in choices key at { <option value={at}>{choice}</option> }
    </select>
    <button>"Yes, it's the same {axis.name}"</button>
  </form>
}
