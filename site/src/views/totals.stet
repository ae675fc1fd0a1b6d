// Where the editor says which row is the total, if its name doesn't.
import ../desk
import ../tables/table { Table }
import ../tables/totals { Answer }

pub view TotalQuestion() {
  row = desk.total_question else return

  <div class="alert warning question" role="alert">
    <p>
      <b>"Is “{row}” the total?"</b>
      " It's the sum of the other rows in at least one column. Nothing is done in bulk until you say."
    </p>
    <button class="small" on.click={desk.answer(Answer { row, is_total: true })}>
      "Yes, it's the total"
    </button>
    <button class="small" on.click={desk.answer(Answer { row, is_total: false })}>
      "No, it's an ordinary row"
    </button>
  </div>
}

pub view TotalMarks(shown: Table) {
  var is_marking = false

  for row in desk.marked_totals {
    if not shown.has(:row, row) and desk.original?.has(:row, row) != true { continue }
    <span class="badge">"“{row}” is the total"</span>
    <button
      class="link"
      aria-label="Unmark {row}"
      on.click={desk.answer(Answer { row, is_total: false })}
    >
      "Unmark"
    </button>
  }
  if shown.total_row() is none {
    if @is_marking {
      <MarkForm rows={shown.names(:row)} on.close={@is_marking = false}/>
    } else {
      <button class="link" on.click={@is_marking = true}>"Mark a total row"</button>
    }
  }
}

view MarkForm(rows: List<Text>, on.close) {
  var position = rows.size - 1

  fn submit() {
    row = copy (rows.get(@position) else return)
    on.close()
    desk.answer(Answer { row, is_total: true })
  }

  <form class="marking" on.submit={submit()}>
    <select aria-label="Total row" value={edit @position}>
      for at, row in rows key at { <option value={at}>{row}</option> }
    </select>
    <button class="small">"Mark as the total"</button>
    <button type="button" class="small" on.click={on.close()}>"Cancel"</button>
  </form>
}
