// Words that aren't marked are never corrected, so the bulk action has to leave them true.
import ../testing/checking { corrected }
import ../testing/samples { homes, one_of }

// Ashby's number goes from 300 to the "#", which is also the total's last three digits.
const layouts: List<Text> = [
  "Town,Cases 2025,Cases 2026\nAshby,300,#\nElmton,7000,7000",
  "Town,2026,2025,2024\nAshby,#,300,900\nElmton,7000,7000,7000",
  "Year,Ashby\n2024,900\n2025,300\n2026,#",
  "Month,Ashby\nMarch 2026,#\nFebruary 2026,300\nJanuary 2026,5",
  "Town,Year,Cases\nAshby,2025,300\nElmton,2025,7000\nAshby,2026,#\nElmton,2026,7000",
]

// Each is true just if the number went the same way as it first did.
fn accounts(ashby: Int, has_risen: Bool) -> List<Text> {
  (verb, way) = if has_risen { ("rocketed", "up") } else { ("tumbled", "down") }
  [
    "In 2026 Ashby {verb} to {ashby}.",
    "In 2026 Ashby shot {way} to {ashby}.",
    "In 2026 Ashby shot {way} {((ashby - 300).abs() * 2 + 3) / 6}%.",
    "In 2026 Ashby shot {way} by {(ashby - 300).abs()}.",
    "In 2026 Ashby {verb}, by {if has_risen { "+" } else { "-" }}{(ashby - 300).abs()}.",
    "In 2026 all cases {verb} to {(7000 + ashby).with_commas()}.",
  ]
}

test "a sentence about a move is corrected in bulk just if the number still went that way" (
  step: i8,
) {
  (layout, shape) =
    each((0, 0), (0, 1), (0, 2), (0, 3), (0, 4), (0, 5), (1, 0), (1, 5), (2, 0), (3, 1), (4, 0))

  written = each(412, 188)
  revised = if Int(step).abs() < 20 { 300 } else { 300 + Int(step) }
  text = accounts(written, written > 300)[shape]
  cells = layouts[layout]
  is_same_way = (revised - 300).sign() == (written - 300).sign()
  expect corrected(text, cells.replace("#", "{written}"), cells.replace("#", "{revised}"))
    == if is_same_way { accounts(revised, written > 300)[shape] } else { text }
}

test "a count's noun still agrees with it after the bulk action" {
  (written, revised) = (each(1, 2, 352), each(0, 1, 3))
  text = "Ashby has {written} {if written == 1 { "home" } else { "homes" }}."
  expect (corrected(text, homes(written), homes(revised)) == text) == (written == 1 or revised == 1)
}

test "a verb such as doubled is still one after the bulk action" (pick: u8, ashby: u16) {
  (verb, written) = each(("doubled", 600), ("tripling", 900), ("halved", 150))
  text = "Ashby {one_of(["", "roughly "], pick)}{verb} its cases."
  cells = layouts[0]
  now = corrected(text, cells.replace("#", "{written}"), cells.replace("#", "{ashby % 1300}"))
  expect now.ends_with("ed its cases.") or now.ends_with("ing its cases.")
}

test "the period before is the original's, if the revision has no number for it" {
  (text, original) = ("Ashby shot up to 412.", layouts[0].replace("#", "412"))
  revised = each("Town,Cases 2026\nAshby,#", "Town,Cases 2025,Cases 2026\nAshby,*,#")
  expect corrected(text, original, revised.replace("#", "250")) == text
  expect corrected(text, original, revised.replace("#", "380")) == "Ashby shot up to 380."
}

test "columns that aren't periods, and figures that aren't counts, give no warning" {
  cells = "Town,Budget,Spent\nAshby,3000000,#\nElmton,70,70"
  expect corrected(
    "Ashby spent 4 million.",
    cells.replace("#", "4000000"),
    cells.replace("#", "1000000"),
  ) == "Ashby spent 1 million."
  expect corrected("Ashby spent $4.", homes(4), homes(1)) == "Ashby spent $1."
}

test "a multiple that becomes a fall is a direction that's reversed" {
  (text, cells) = ("Ashby shot up threefold.", layouts[0])
  expect corrected(text, cells.replace("#", "900"), cells.replace("#", "240")) == text
  expect corrected(text, cells.replace("#", "900"), cells.replace("#", "1200"))
    == "Ashby shot up fourfold."
}

test "an average is corrected in bulk just if it still went the same way" {
  cells = "Town,Cases 2025,Cases 2026\nAshby,300,#\nElmton,100,100"
  (written, revised) = (each(412, 188), each(150, 298, 300, 302, 450))
  text = "The average shot to {(written + 100) / 2}."
  is_same_way = (revised - 300).sign() == (written - 300).sign()
  expect corrected(text, cells.replace("#", "{written}"), cells.replace("#", "{revised}"))
    == if is_same_way { "The average shot to {(revised + 100) / 2}." } else { text }
}
