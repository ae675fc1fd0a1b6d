// A source that the editor puts together herself, when none of the proposals is the one.
import unicode
import ../links/rounding
import ../links/source { Measure, Move, Source, Term }
import ../links/threshold { Side, Threshold }
import ../links/verdict { Link }
import ../tables/table { Table }
import ../words/figure { Figure }
import ../words/rank { End }
import ../words/wording { Wording }
import ./proposals

pub table Kind | label: Str                   | first: Str | second: Str {
  amount       | "A cell, total or average"   | "Number"   | ""
  proportion   | "A proportion, in percent"   | "Number"   | ""
  share        | "A share or a ratio"         | "Part"     | "Whole"
  change       | "A change or a difference"   | "From"     | "To"
  rank         | "A rank in a column"         | "Cell"     | ""
  change_rank  | "A rank by percent change"   | "From"     | "To"
  count        | "A count of rows"            | "Count"    | ""
  comparison   | "One number against another" | "Number"   | "Against"
}

pub fn kinds(said: Wording) -> List<Kind> {
  match said {
    :rank(place) => if place.movement is none {
      [:rank, :change_rank]
    } else {
      [:change_rank, :rank]
    }
    :trend(verb) => if verb.role == :comparison { [:comparison] } else { [:change] }
    :quantity(amount) => match amount.unit() {
      :percent if amount.direction() is none => [:share, :change, :amount, :proportion]
      :plain if amount.direction() is none => [:amount, :change, :share, :count]
      else => [:change, :share, :amount]
    }
  }
}

pub type Rows = one(Text) | total | average | sum

// `chosen` has the rows of a sum.
pub data Pick { rows: Rows, column: Text, chosen: List<Text> = [] }

// `side` and `limit` are a count's, and the limit is as she typed it.
pub data Recipe {
  kind: Kind,
  first: Pick,
  second: Pick,
  end: End,
  side: Side = :more_than,
  limit: Text = "",
}

pub fn Recipe.source(self, said: Wording) -> Source? {
  match @kind {
    :amount => :amount(try term(@first))
    :proportion => :proportion(try term(@first))
    :share => :share(try term(@first), try term(@second))
    :change => :change(try term(@first), try term(@second))
    :comparison => :change(try term(@second), try term(@first))
    :rank | :change_rank => {
      :one(row) = @first.rows else return none
      :rank(row, @measure(said), @end)
    }
    :count => {
      Figure { digits, places, scale, .. } = try figure.parse(unicode.trim(@limit))
      :threshold_count(Threshold { column: @first.column, side: @side, digits, places, scale })
    }
  }
}

fn Recipe.measure(self, said: Wording) -> Measure {
  if @kind == :rank { return :column(@first.column) }
  direction = if said is :rank(place) { place.movement else :up } else { :up }
  :percent_change(Move { from: @first.column, to: @second.column, direction })
}

fn term(pick: Pick) -> Term? {
  match pick.rows {
    :one(row) => :cell(row, pick.column)
    :total => :total(pick.column)
    :average => :average(pick.column)
    :sum => if pick.chosen.size < 2 { none } else { Term.sum(pick.chosen, pick.column) }
  }
}

// Words that give no direction are taken to mean the one in the table that they were written from.
pub fn link(found: Source, said: Wording, original: Table) -> Link {
  plain = Link { source: found, rounded_zeros: rounding.usual_zeros(said) }
  :quantity(amount) = said else return plain
  if not proposals.can_reverse(said, found) { return plain }
  size = verdict.measure(amount, plain, found.value(original)) catch _ { return plain }
  Link { ..plain, is_reversed: size.sign() < 0 }
}
