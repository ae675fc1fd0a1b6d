import ./reader { read }

test "cells are compared by name and by value, wherever they've moved" {
  original = read("Town,A,B\nAsh,1204,2\nElm,3,4")
  revised = read("Town,B,A\nOak,9,9\nElm,5,3\nAsh,n/a,\"1,204.0\"")
  expect former_texts(original, revised) == [[none, none], ["4", none], ["2", none]]
}

test "a total row that wasn't updated is noticed, and a rate's isn't" {
  original = read("Town,N,Rate\nAsh,5,2\nElm,3,4\nTotal,8,3")
  expect stale_totals(original, read("Town,N,Rate\nAsh,6,2\nElm,3,4\nTotal,8,3")) == ["N"]
  expect stale_totals(original, read("Town,N,Rate\nAsh,6,2\nElm,3,4\nTotal,9,3")).is_empty()
}

test "rows that share a name aren't compared, or offered as a new name" {
  (before, after, wanted, offered) = each(
    ("Elm,3\nElm,4", "Elm,5\nElm,6", "0 cells changed", ""),
    ("Elm,3", "Elm,5\nElm,6", "0 cells changed", ""),
    ("Elm,3", "Oak,5\nOak,6", "0 cells changed, 1 row gone", ""),
    ("Elm,3\nElm,4", "Oak,5", "0 cells changed, 1 row added, 2 rows gone", "Oak"),
    // Nothing says which of the two this one is.
    ("Elm,3\nElm,4", "Elm,5", "0 cells changed, 1 row added", "Elm"),
  )

  (original, revised) = (read("Town,N\nAsh,1\n{before}"), read("Town,N\nAsh,1\n{after}"))
  expect summary(original, revised, former_texts(original, revised)) == wanted
  expect new_names(original, revised, :row).join(" ") == offered
}
