// A source and its arithmetic, in words for the editor.
import ../numbers/precision
import ../numbers/ratio { Ratio }
import ../words/figure { Unit }
import ../words/meanings
import ../words/spelling
import ../words/trend
import ../words/wording { Wording }
import ./gaps { Gap }
import ./source { Measure, Problem, Source, Term, Value }
import ./verdict

pub fn kind(of: Source) -> Str {
  match of {
    :amount(:cell(_, _)) | :proportion(_) => "Cell"
    :amount(:average(_)) => "Average"
    :amount(:sum(_, _)) => "Sum"
    :amount(_) => "Total"
    :share(_, _) => "Share"
    :change(_, _) => "Change"
    :rank(_, _, _) => "Rank"
    :row_count | :move_count(_) | :threshold_count(_) => "Count"
  }
}

pub fn title(of: Source) -> Text {
  match of {
    :amount(term) => name(term)
    :proportion(term) => "{name(term)}, in percent"
    :share(:cell(row, column), :total(same)) if column == same => "{row}: share of all {column}"
    :share(:sum(rows, column), :total(same)) if column == same =>
      "{rows.join(" + ")}: share of all {column}"
    :share(part, whole) => match (parts(part), parts(whole)) {
      ((row, column), (same, other)) if row == same => "{row}: {column} out of {other}"
      ((row, column), (other, same)) if column == same => "{column}: {row} out of {other}"
      else => "{name(part)} out of {name(whole)}"
    }
    :change(from, to) => match (parts(from), parts(to)) {
      ((row, column), (same, other)) if row == same => "{row}: {column} to {other}"
      ((row, column), (other, same)) if column == same => "{column}: {other} against {row}"
      else => "{name(from)} to {name(to)}"
    }
    :rank(row, measure, end) => "{row}: {ranked_by(measure)}, from the {end.name}"
    :row_count => "The number of rows"
    :move_count(move) => "Rows that went {move.direction.name}, {move.from} to {move.to}"
    :threshold_count(limit) => {
      "Rows with {limit.side.label} {number(limit.number(), places: limit.places)} in {limit.column}"
    }
  }
}

fn parts(term: Term) -> (Text, Text) {
  match term {
    :cell(row, column) => (row, column)
    :total(column) => ("All rows", column)
    :average(column) => ("Average", column)
    :across(row, columns) => (row, columns.join(" + "))
    :sum(rows, column) => (rows.join(" + "), column)
  }
}

fn name(term: Term) -> Text { "{parts(term).0}: {parts(term).1}" }

fn ranked_by(measure: Measure) -> Text {
  match measure {
    :column(column) => column
    :percent_change(move) => "percentage {noun(move.direction)}, {move.from} to {move.to}"
    :difference(move) => "{noun(move.direction)} in number, {move.from} to {move.to}"
  }
}

fn noun(direction: trend.Direction) -> Str {
  if direction == :up { "rise" } else { "fall" }
}

// The arithmetic, with its answer in the form that the words give it.
pub fn working(value: Value, said: Wording) -> Text {
  if meanings.is_comparison(said) and value is :change(other, own) {
    return "{number(own)} against {number(other)}"
  }

  unit: Unit = if said is :quantity(amount) { amount.unit() } else { :plain }
  size = verdict.in_unit(value, unit) catch _ { return inputs_alone(value) }
  answer = with_unit(size, unit, places_for(said))
  match value {
    :amount(_) | :standing(_) => answer
    :share(_, _) => "{inputs_alone(value)} = {answer}"
    :change(_, _) if unit != :times and size.sign() > 0 => "{inputs_alone(value)} = +{answer}"
    :change(_, _) => "{inputs_alone(value)} = {answer}"
  }
}

fn inputs_alone(value: Value) -> Text {
  match value {
    :amount(amount) => number(amount)
    :share(part, whole) => "{number(part)} ÷ {number(whole)}"
    :change(from, to) => "{number(from)} → {number(to)}"
    :standing(real) => {
      place =
        "{if real.is_tied { "joint " } else { "" }}{spelling.ordinal(real.place)} of {real.out_of}"
      if real.place == 1 { place } else { "{place}, behind {real.leader}" }
    }
  }
}

// Enough places to show which way a figure rounds.
pub fn places_for(said: Wording) -> Size {
  if said is :quantity(amount) and amount.amount is :figure(written) {
    max(2, written.places + 1)
  } else {
    2
  }
}

pub fn with_unit(size: Ratio, unit: Unit, places: Size) -> Text {
  ending = match unit {
    :plain => ""
    :percent => "%"
    :points => " points"
    :times => "×"
  }

  "{number(size, places: places)}{ending}"
}

// A number that goes on is cut short and not rounded, or 12.499 would look as if it should be 13.
pub fn number(value: Ratio, places: Size = 4) -> Text {
  steps = precision.in_steps(value.abs(), Ratio.decimal(1, places))
  kept = steps.rounded(:down)
  digits = kept.decimal().pad_start(places + 1, fill: '0')
  (whole, part) = (digits[..digits.size - places], digits[digits.size - places..])
  is_exact = kept == steps.rounded(:up)
  text = "{if value.sign() < 0 { "−" } else { "" }}{whole.with_commas()}.{part}"
  if is_exact { text.trim_end_chars(ascii_set("0")).trim_suffix(".") } else { "{text}…" }
}

pub fn problem(what: Problem) -> Text {
  match what {
    :missing(axis, label) => "There's no {axis.name} called “{label}”."
    :repeated(axis, label) => "More than one {axis.name} is called “{label}”."
    :no_number(row, column) => "{row} has no number for {column}."
    :cannot_add(column) => "“{column}” can't be added up, since it has cells that aren't numbers."
    :summary(row) => "{row} sums up other rows, so it can't be added to them."
    :hidden_total(label) => "“{label}” has gone, and a new row may be that total."
    :no_base => "It would be measured against zero or less."
    :did_not_move(row, direction) => "{row} has no {noun(direction)} to rank."
    :wrong_kind => "These words can't be checked against this kind of source."
  }
}

pub fn gap(what: Gap, rows: [Text]) -> Text {
  match what {
    :stops => "It can't be checked without a number for {rows.join("; ")}."
    :blank => "Left out for want of a number: {rows.join("; ")}."
    :no_base => "Left out for starting at zero or less: {rows.join("; ")}."
  }
}
