// A chart of lines. Its positions are percentages, so it fits any width and its text stays
// readable.

// `x` and `y` run from 0 to 100, from the bottom left corner.
pub data Dot { x: F64, y: F64, tip: Text }
pub data Line { label: Text, is_dashed: Bool = false, dots: List<Dot> }
pub data Tick { at: F64, label: Text }
pub data Chart { title: Text, lines: List<Line>, x_ticks: List<Tick>, y_ticks: List<Tick> }

// The style sheet has this many colors.
pub const color_count = 8

// Where `part` lies on an axis that ends at `whole`.
pub fn position(part: Int, whole: Int) -> F64 { 100.0 * F64(part) / F64(whole) }

pub view LineChart(chart: Chart) {
  <figure class="chart">
    <svg role="group" aria-label={chart.title}>
      for tick in chart.y_ticks key tick.label {
        <line class="grid" x1="0" x2="100%" y1={down(tick.at)} y2={down(tick.at)}/>
        <text class="y-tick" x="-10" y={down(tick.at)}>{tick.label}</text>
      }
      for tick in chart.x_ticks key tick.label {
        <text class="x-tick" x={across(tick.at)} y="100%" dy="22">{tick.label}</text>
      }
      for i, line in chart.lines key i { <Series line={line} color={i % color_count}/> }
    </svg>
    <figcaption class="row">
      // A lone dot has no line yet, and its own tip says whose it is.
      for i, line in chart.lines if line.dots.size > 1 key i {
        <span class="key series-{i % color_count}" class.dashed={line.is_dashed}>{line.label}</span>
      }
    </figcaption>
  </figure>
}

view Series(line: Line, color: Int) {
  <g class="series series-{color}" class.dashed={line.is_dashed}>
    for i in 1..line.dots.size {
      (from, to) = (line.dots[i - 1], line.dots[i])
      <line x1={across(from.x)} y1={down(from.y)} x2={across(to.x)} y2={down(to.y)}/>
    }
    for i, dot in line.dots key i {
      tip = "{line.label}: {dot.tip}"
      <circle
        cx={across(dot.x)}
        cy={down(dot.y)}
        r="5"
        role="img"
        tabindex="0"
        aria-label={tip}
        data-tip={tip}
      />
    }
  </g>
}

fn across(x: F64) -> Text { "{x.to_fixed(1)}%" }
fn down(y: F64) -> Text { across(100.0 - y) }
