// What's behind a confirmed claim.
import ../desk
import ../links/explain
import ../links/gaps { Gap }
import ../links/verdict { Link }
import ../words/wording { Wording }
import ./choices { working }
import ./gauge { Gauge }

pub view Evidence(link: Link, said: Wording) {
  <p class="source">
    <span class="kind">{explain.kind(link.source)}</span><b>{explain.title(link.source)}</b>
  </p>
  <dl class="workings">
    if desk.original is some(original) {
      <div><dt>"Original"</dt><dd>{working(link.source, said, original)}</dd></div>
    }
    if desk.revised is some(revised) {
      <div><dt>"Revised"</dt><dd>{working(link.source, said, revised)}</dd></div>
    }
  </dl>
  if desk.latest is some(latest) {
    for gap in Gap.all {
      rows = gaps.rows_with(gap, link.source, latest)
      if not rows.is_empty() { <p class="guidance gaps">{explain.gap(gap, rows)}</p> }
    }
  }
  if said is :quantity(amount) { <Gauge link={link} said={amount}/> }
}
