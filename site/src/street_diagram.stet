// A drawing of the street grid, which marks how each signal is used.
import ../../share/reach { Reach, Use }
import ../../share/streets { Corner, Signal }

// These are in the drawing's own units. The left margin has room for the streets' names.
const block_width = 124
const block_height = 104
const left_margin = 138
const top_margin = 72
const far_margin = 48

fn x_of(corner: Corner) -> Int { left_margin + Int(corner.east) * block_width }
fn y_of(corner: Corner) -> Int { top_margin + Int(corner.south) * block_height }

// Each signal links to its sheet. `origin` gets a ring, and those in `clashing` get a warning.
// `rest_label` is what the key calls the signals that are outside the reach.
pub view StreetDiagram(
  signals: [Signal],
  reach: Reach,
  origin: Int? = none,
  clashing: [Int] = [],
  rest_label: Str = "Free",
) {
  live width = (signals.map(signal => x_of(signal.corner)).max() else 0) + far_margin
  live height = (signals.map(signal => y_of(signal.corner)).max() else 0) + far_margin

  <figure class="diagram">
    <svg viewBox="0 0 {@width} {@height}" role="group" aria-label="Street diagram">
      <Parks signals={signals}/>
      <Streets signals={signals}/>
      <Names signals={signals}/>
      for signal in signals {
        <Marker
          signal={signal}
          use={reach.use_of(signal.number)}
          is_origin={origin == signal.number}
          is_clashing={clashing.has(signal.number)}
        />
      }
    </svg>
    <figcaption>
      for use in Use.all {
        <span>
          <i class="swatch {use.name}"></i>{if use is :free { rest_label } else { use.label }}
        </span>
      }
      if not clashing.is_empty() { <span><i class="swatch clashing"></i>"Clash"</span> }
      <span><i class="swatch coordinated"></i>"Coordinated group"</span>
    </figcaption>
  </figure>
}

// A corner that has no signal is drawn as a park.
view Parks(signals: [Signal]) {
  for south in 0..=(signals.map(signal => signal.corner.south).max() else 0) {
    for east in 0..=(signals.map(signal => signal.corner.east).max() else 0) {
      corner = Corner { east, south }
      if not signals.any(signal => signal.corner == corner) {
        <g class="park" transform="translate({x_of(corner)} {y_of(corner)})">
          <rect x="-86" y="-70" width="172" height="102" rx="14"/>
          <text y="-19">"Park"</text>
        </g>
      }
    }
  }
}

view Streets(signals: [Signal]) {
  for from in signals {
    for to in signals if from.number < to.number and from.is_next_to(to) {
      <line
        class.coordinated={from.group == to.group}
        x1={x_of(from.corner)}
        y1={y_of(from.corner)}
        x2={x_of(to.corner)}
        y2={y_of(to.corner)}
      />
    }
  }
}

// Streets are named at the edge of the grid, and a group just east of its first signal.
view Names(signals: [Signal]) {
  for signal in signals {
    (x, y) = (x_of(signal.corner), y_of(signal.corner))
    if signal.corner.east == 0 {
      <text class="main-street" x={x - 34} y={y}>{signal.main_street}</text>
    }
    if signal.corner.south == 0 { <text x={x} y={y - 46}>{signal.cross_street}</text> }
    if signals.first_where(it => it.group == signal.group)?.number == signal.number {
      <text class="group-name" x={x + block_width / 2} y={y}>{signal.group}</text>
    }
  }
}

view Marker(signal: Signal, use: Use, is_origin: Bool, is_clashing: Bool) {
  // A hold has a shape of its own, so that it doesn't rest on color alone.
  live radius = if use is :held { 7 } else { 22 }

  // The link goes inside the group, since one at the top of a view would be HTML's and not SVG's.
  <g transform="translate({x_of(signal.corner)} {y_of(signal.corner)})">
    <a
      class="signal {use.name}"
      class.clashing={is_clashing}
      href="/signals/{signal.number}"
      aria-label="{signal.number} {signal.name()}, {use.name}"
      data-tip={signal.name()}
    >
      if is_origin {
        <rect class="origin" x="-28" y="-28" width="56" height="56" rx={@radius + 6}/>
      }
      <rect x="-22" y="-22" width="44" height="44" rx={@radius}/>
      <text>"{signal.number}"</text>
      if is_clashing {
        <circle class="clash-badge" cx="20" cy="-20" r="11"/>
        <path d="M16 -24l8 8m0 -8l-8 8"/>
      }
    </a>
  </g>
}
