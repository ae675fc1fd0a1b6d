import ../testing/samples { cases_and_jobless, cases_in, change_in, said, table_of }
import ./source { Move, Term }

fn verdict(words: Str, source: Source, text: Str = cases_and_jobless) -> Verdict {
  judge_in(table_of(text), said(words), Link { source })
}

test "cells, totals, averages and counts" {
  expect verdict("410", :amount(cases_in("Ash", 2026))) is :holds
  expect verdict("411", :amount(cases_in("Ash", 2026))) is :broken
  expect verdict("1,000", :amount(:total("Cases 2026"))) is :holds
  expect verdict("250", :amount(:average("Cases 2026"))) is :holds
  expect verdict("610", :amount(:across("Ash", ["Cases 2025", "Cases 2026"]))) is :holds
  expect verdict("four", :row_count) is :holds
  expect verdict("two", :move_count(Move { from: "Cases 2025", to: "Cases 2026", direction: :up }))
    is :holds
}

test "a share can be put in several ways" {
  share = Source.share(cases_in("Ash", 2026), :total("Cases 2026"))
  expect verdict(each("41%", "41.0 per cent", "two in five", "more than two-fifths"), share)
    is :holds
  expect verdict(each("40%", "nearly half", "a third"), share) is :broken
  expect verdict("more than a quarter", share) is :loose
}

test "a change is a percentage, a difference or a multiple, as the words have it" {
  expect verdict(each("rose 105%", "210 more", "doubled", "2.1 times", "rose"), change_in("Ash"))
    is :holds
  expect verdict(each("fell 12%", "a drop of 48", "-12%", "fell"), change_in("Elm")) is :holds
  expect verdict("more than halved", change_in("Yew")) is :loose
}

test "the right size in the wrong direction is broken" {
  expect verdict(
    each("rose 12%", "12%", "rose", "up less than 5%", "less than 5%"),
    change_in("Elm"),
  ) is :broken
  expect verdict(each("fell 12%", "-12%", "fell", "halved"), change_in("Oak")) is :broken
}

test "a tie breaks highest" {
  rank = Source.rank("Elm", :column("Jobless (%)"), :top)
  expect verdict("highest", rank) is :broken and verdict("joint-highest", rank) is :holds
  expect verdict("third-highest", :rank("Ash", :column("Jobless (%)"), :top)) is :holds
  expect verdict("second-lowest", :rank("Ash", :column("Jobless (%)"), :bottom)) is :holds
}

test "only rows that fell can have the biggest fall" {
  falls =
    source.Measure.percent_change(Move { from: "Cases 2025", to: "Cases 2026", direction: :down })
  expect verdict("biggest fall", :rank("Yew", falls, :top)) is :holds
  expect verdict("smallest fall", :rank("Elm", falls, :bottom)) is :holds
  expect verdict("smallest fall", :rank("Oak", falls, :bottom)) is :broken
}

test "a rise from zero can't be ranked by its percentage, and isn't called broken" {
  rises = source.Measure.percent_change(Move { from: "A", to: "B", direction: :up })
  expect verdict("biggest rise", :rank("Ash", rises, :top), text: "Town,A,B\nAsh,0,9\nElm,1,2")
    is :unknown(:no_base)
}

test "a total row is the total, and isn't ranked" {
  text = "Town,N\nAsh,5\nElm,3\nTotal,9"
  expect verdict("9", :amount(:total("N")), text: text) is :holds
  expect verdict("highest", :rank("Ash", :column("N"), :top), text: text) is :holds
}

test "a claim whose cells are gone or unreadable neither holds nor breaks" {
  text = "Town,Cases 2025,Cases 2026\nAsh,0,4\nElm,3,1O\nOak,2,n/a\nFir,1,1\nFir,1,1"
  expect verdict("70", :amount(cases_in("Yew", 2026)), text: text)
    is :unknown(:missing(:row, "Yew"))
  expect verdict("1", :amount(cases_in("Fir", 2026)), text: text)
    is :unknown(:repeated(:row, "Fir"))
  expect verdict("rose", change_in("Oak"), text: text) is :unknown(:no_number("Oak", _))
  expect verdict("doubled", change_in("Ash"), text: text) is :unknown(:no_base)
  expect verdict("6", :amount(:total("Cases 2026")), text: text) is :unknown(:cannot_add(_))
  expect verdict("highest", :rank("Ash", :column("Cases 2026"), :top), text: text)
    is :unknown(:no_number("Elm", _))
}
