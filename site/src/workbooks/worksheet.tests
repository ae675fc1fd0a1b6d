const strings = `<sst><si><t>Town</t></si><si><r><t>A &amp; </t></r><r><t>B, Ltd</t></r><rPh><t>x</t></rPh></si></sst>`

const styles = `<styleSheet><numFmts><numFmt numFmtId="164" formatCode="0.0%"/>`
  + `<numFmt numFmtId="165" formatCode="[Red]0.0&quot;% paid&quot;"/></numFmts>`
  + `<cellStyleXfs><xf numFmtId="9"/></cellStyleXfs>`
  + `<cellXfs count="4"><xf numFmtId="0"/><xf numFmtId="164"/><xf numFmtId="165"/><xf numFmtId="14"/></cellXfs>`
  + `</styleSheet>`

fn row(cells: Str) -> Text {
  to_csv("<sheetData><row>{cells}</row></sheetData>", strings, styles).trim()
}

test "text is shared or inline, and an empty cell keeps its place" {
  expect row(
    `<c r="A1" t="s"><v>1</v></c><c r="B1"/><c r="D1" t="inlineStr"><is><t>Elm</t></is></c>`
  ) == `"A & B, Ltd",,,Elm`
}

test "a number loses its float noise, and a formula gives its value" {
  expect row(
    `<c><v>2.6749999999999998</v></c><c><f>A1*2</f><v>1.2E+7</v></c><c><v>0</v></c><c><v>-100</v></c>`
  ) == "2.675,12000000,0,-100"
}

test "percentages and dates are written as such" {
  expect row(
    `<c s="1"><v>0.07</v></c><c s="2"><v>4.5</v></c><c s="3"><v>46023</v></c><c t="e"><v>#REF!</v></c>`
  ) == "7%,4.5,2026-01-01,#REF!"
}

test "a hidden sheet is passed over" {
  sheets = `<sheet state="hidden" r:id="a"/><sheet r:id="b"/>`
  links = `<Relationship Id="a" Target="one.xml"/><Relationship Id="b" Target="/xl/two.xml"/>`
  expect first_sheet_path(sheets, links) == "xl/two.xml"
}
