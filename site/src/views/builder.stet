// The dialog in which the editor links a claim by hand.
import unicode
import widgets/combobox { Option }
import widgets/dialog
import ../desk
import ../links/explain
import ../links/threshold { Side }
import ../links/verdict
import ../proposals/by_hand { Kind, Pick, Recipe, Rows }
import ../selection
import ../stories/review { Item }
import ../tables/table { Table }
import ../words/rank { End }
import ../words/wording { Wording }
import ./choices { working }

// In a longer table, typing finds the other rows.
const rows_listed = 100

pub view Builder(item: Item, said: Wording, latest: Table, on.close) {
  var recipe = first_recipe(said, latest)
  live link =
    @recipe.source(said).map(found => by_hand.link(found, said, desk.original else latest))
  live is_rank = said is :rank(_)

  fn submit() {
    chosen = copy (@link else return)
    on.close()
    selection.confirm(chosen)
  }

  <dialog.Dialog class="roomy" aria-label="Link by hand" on.close={on.close()}>
    <form class="builder" on.submit={submit()}>
      <h2>"What's behind “{item.words}”?"</h2>
      <blockquote class="prose">{item.sentence.of(desk.text)}</blockquote>
      <label>
        "Calculation"
        <select value={edit @recipe.kind}>
          for kind in by_hand.kinds(said) { <option value={kind.name}>{kind.label}</option> }
        </select>
      </label>
      <Picker
        name={@recipe.kind.first}
        pick={edit @recipe.first}
        latest={latest}
        has_rows={@recipe.kind != :count}
        has_sums={not @is_rank}
      />
      if @recipe.kind == :count {
        <Limit side={edit @recipe.side} limit={edit @recipe.limit}/>
      }
      if not @recipe.kind.second.is_empty() {
        <Picker
          name={@recipe.kind.second}
          pick={edit @recipe.second}
          latest={latest}
          has_rows={not @is_rank}
        />
      }
      if said is :rank(place) and place.end is none {
        <label>
          "Counting from"
          <select value={edit @recipe.end}>
            for end in End.all { <option value={end.name}>"The {end.name}"</option> }
          </select>
        </label>
      }
      if @link is some(built) {
        <p class="outcome" role="status">
          <b>{explain.title(built.source)}</b>
          <span>{working(built.source, said, latest)}</span>
          match verdict.judge_in(latest, said, built) {
            :holds | :loose => <span class="verdict holds">"Would hold"</span>
            :broken => <span class="verdict broken">"Would be broken"</span>
            :unknown(_) => <span class="verdict unknown">"Can't be checked"</span>
          }
        </p>
      }
      <footer>
        <button type="button" on.click={on.close()}>"Cancel"</button>
        <button class="primary" disabled={@link is none}>"Confirm this source"</button>
      </footer>
    </form>
  </dialog.Dialog>
}

fn first_recipe(said: Wording, latest: Table) -> Recipe {
  columns = numeric_columns(latest)
  rows = Rows.one(latest.rows[0].name)
  Recipe {
    kind: by_hand.kinds(said)[0],
    first: Pick { rows, column: columns[0] },
    second: Pick { rows, column: columns[min(1, columns.size - 1)] },
    end: if said is :rank(place) { place.end else :top } else { :top },
  }
}

fn numeric_columns(latest: Table) -> List<Text> {
  Set.of(latest.columns.filter(column => column.has_numbers()).map(column => column.name)).keys()
}

view Picker(
  name: Str,
  edit pick: Pick,
  latest: Table,
  has_rows: Bool = true,
  has_sums: Bool = true,
) {
  live sums: List<Rows> = if has_sums { [:total, :average, :sum] } else { [] }
  live choices = @sums + latest.names(:row).map(row => Rows.one(row))

  <div class="picker">
    if has_rows {
      <label>
        "{name}: row"
        <select value={@choices.find(@pick.rows) else 0} on.change={@pick.rows = @choices[value]}>
          for position, rows in @choices key position {
            <option value={position}>
              match rows {
                :one(row) => "{row}"
                :total => "Total of all rows"
                :average => "Average of all rows"
                :sum => "Sum of chosen rows"
              }
            </option>
          }
        </select>
      </label>
    }
    <label>
      "{name}: column"
      <select value={edit @pick.column}>
        for column in numeric_columns(latest) { <option value={column}>{column}</option> }
      </select>
    </label>
  </div>
  if has_rows and @pick.rows == :sum {
    <RowChooser name={name} chosen={edit @pick.chosen} latest={latest}/>
  }
}

view RowChooser(name: Str, edit chosen: List<Text>, latest: Table) {
  var query = ""
  live ordinary = Set.of(latest.rows.filter(row => not row.is_summary).map(row => row.name)).keys()
  live matches = @ordinary.filter(row => {
    not @chosen.has(row) and unicode.lower(row).contains(unicode.lower(@query.trim()))
  })

  <combobox.MultiSelect
    aria-label="{name}: rows to add"
    placeholder="Choose two or more rows"
    no_options="No ordinary row has that name."
    chosen={options(@chosen)}
    options={options(@matches[..min(@matches.size, rows_listed)])}
    on.search={@query = value}
    on.change={@chosen = value.map(option => option.value)}
  />
}

fn options(rows: [Text]) -> List<Option> { rows.map(row => Option { value: row, label: row }) }

view Limit(edit side: Side, edit limit: Text) {
  <div class="picker">
    <label>
      "Rows that are"
      <select value={edit @side}>
        for each in Side.all { <option value={each.name}>{each.label}</option> }
      </select>
    </label>
    <label>"This number" <input autocomplete="off" value={edit @limit}/></label>
  </div>
  <p class="guidance">"Write it in full, as a story would: 350, 4.5% or 2 million."</p>
}
