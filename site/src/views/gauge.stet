// How precisely a claim is judged: the range that its words allow, and where each table's value is.
import ../desk
import ../links/explain
import ../links/verdict { Link }
import ../numbers/range { Range }
import ../numbers/ratio { Ratio }
import ../selection
import ../tables/table { Table }
import ../words/quantity { Quantity }

data Point { name: Text, size: Ratio, is_outside: Bool }

pub view Gauge(link: Link, said: Quantity) {
  live allowed = Range.of(said.reading(link.rounded_zeros))
  live points = [
    point("original", desk.original, link, said),
    point("revised", desk.revised, link, said),
  ].filter_map(found => found)

  live plot = @allowed.plot(@points.map(it => it.size))

  <div class="gauge" aria-hidden="true">
    <span
      class="band"
      style.left="{@plot.start.round_to(1)}%"
      style.right="{(100.0 - @plot.end).round_to(1)}%"
    ></span>
    for position, it in @points key position {
      <span
        class="point"
        class.is-revised={it.name == "revised"}
        class.outside={it.is_outside}
        style.left="{@plot.points[position].round_to(1)}%"
      >
        <small>"{it.name}"</small>
      </span>
    }
  </div>
  <p class="precision">
    <span>{describe(@allowed, link, said)}</span>
    <Rounding link={link} said={said}/>
  </p>
}

fn point(name: Str, from: read Table?, link: Link, said: Quantity) -> Point? {
  value = link.source.value(try from) catch _ { return none }
  size = verdict.measure(said, link, value) catch _ { return none }
  Point { name, size, is_outside: verdict.judge(:quantity(said), link, value) is :broken }
}

fn describe(allowed: Range, link: Link, said: Quantity) -> Text {
  (low, high) =
    (allowed.low.map(end => in_words(end, said)), allowed.high.map(end => in_words(end, said)))
  limits: Text = match said.hedge {
    :more_than => "above {low else ""}"
    :at_least => "at {low else ""} or more"
    :less_than => "below {high else ""}"
    :at_most => "at {high else ""} or less"
    else => "between {low else ""} and {high else ""}"
  }

  move = match said.direction() {
    some(:up) => "for a rise "
    some(:down) => "for a fall "
    none => if link.is_reversed { "for a fall " } else { "" }
  }

  "As written, it holds {move}{limits}."
}

fn in_words(size: Ratio, said: Quantity) -> Text {
  explain.with_unit(size, said.unit(), explain.places_for(:quantity(said)))
}

// Only the editor knows whether the zeros of "12,000" are exact.
view Rounding(link: Link, said: Quantity) {
  :figure(written) = said.amount else return
  most = written.trailing_zeros()

  if most > 0 {
    <select
      aria-label="Rounding"
      value={"{min(link.rounded_zeros, most)}"}
      on.change={selection.relink(Link {
        ..link,
        rounded_zeros: Size.of(value.to_int() else 0) else 0,
      })}
    >
      for zeros in 0..=most {
        <option value="{zeros}">"To the nearest {explain.number(said.reading(zeros).step)}"</option>
      }
    </select>
  }
}
