// A stand-in pattern with the real paper's width, repeat and match. Any SVG shape with the class
// "papered" is filled with it, and has the pattern's top left corner at its own origin.
import ../rules/paper { Paper }
import ../rules/units { to_mm }

pub view Motif(paper: Paper) {
  live width = to_mm(paper.width)
  live height = if paper.repeat == 0 { @width } else { to_mm(paper.repeat) }

  <svg class="sr-only" aria-hidden="true">
    <pattern id="motif" patternUnits="userSpaceOnUse" width={@width} height={@height}>
      <rect class="ground" width={@width} height={@height}/>
      if paper.repeat == 0 {
        <Stripes width={@width}/>
      } else {
        // What spills over the bottom of one repeat comes in at the top of the next.
        for top in [-paper.repeat, 0] {
          <g transform="translate(0 {to_mm(top)})"><Garland paper={paper}/></g>
        }
      }
    </pattern>
  </svg>
}

view Stripes(width: F64) {
  for index in 0..4 {
    <rect class="stripe" x={width * (0.1 + 0.25 * F64(index))} width={width * 0.05} height={width}/>
  }
}

// Each edge has half a flower, so a seam that didn't match would be plain to see.
view Garland(paper: Paper) {
  (width, repeat) = (to_mm(paper.width), to_mm(paper.repeat))
  size = min(width, repeat) / 100.0
  left = repeat / 4.0
  right = left + to_mm(paper.drop(2))
  middle = (left + right) / 2.0
  sway = repeat * 0.4

  <path
    class="vine"
    stroke-width={size * 1.6}
    d="M 0 {left} C {width * 0.35} {left + sway} {width * 0.65} {right - sway} {width} {right}"
  />
  <g class="leaves" transform="translate({width / 2.0} {middle}) scale({size})">
    <path d="M 0 0 Q -16 -12 -6 -28 Q 8 -16 0 0 Q 16 12 6 28 Q -8 16 0 0"/>
  </g>
  <Flower class="bloom" transform="translate(0 {left}) scale({size})"/>
  <Flower class="bloom" transform="translate({width} {right}) scale({size})"/>
  <Flower
    class="bud"
    transform="translate({width / 2.0} {middle + repeat / 2.0}) scale({size * 0.45})"
  />
}

view Flower(...g) {
  <g ...>
    for petal in 0..8 {
      <ellipse cy="-14" rx="5.5" ry="9" transform="rotate({petal * 45})"/>
    }
    <circle class="heart" r="5"/>
  </g>
}
