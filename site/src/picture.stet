// Draws a hold, so that each of its features can be seen.
import ./collection { Color, Hold }
import ./features { Feature }
import ./sketch

// A picture always stands beside the hold's name, so screen readers skip it.
pub view Picture(hold: Hold, is_absent: Bool = false) {
  live shape = sketch.of(hold)

  <svg class="picture color-{hold.set.color.name}" viewBox="-56 -52 112 112" aria-hidden="true">
    <g transform="rotate({@shape.tilt.to_fixed(0)}) scale({@shape.scale})">
      if is_absent {
        <path class="absent" d={@shape.rim}/>
      } else {
        <Body hold={hold} shape={@shape}/>
      }
    </g>
  </svg>
}

pub view Swatch(color: Color) {
  <span class="swatch color-{color.name}">{color.label}</span>
}

view Body(hold: Hold, shape: sketch.Sketch) {
  <path class="shadow" d={shape.rim} transform="translate(2 10)"/>
  <path class="flank" d={shape.rim} transform="translate(0 6)"/>
  <path class="face" d={shape.rim}/>
  <path d={shape.rim} fill="url(#light)"/>
  <g transform="translate(0 {shape.grip_y})">
    <Grip grip={hold.feel.grip} reach={shape.grip_reach}/>
  </g>
  match hold.set.surface {
    :slick => <path d={shape.rim} fill="url(#gloss)"/>
    :wooden => <path d={shape.rim} fill="url(#grain)"/>
    else => <path d={shape.rim} fill="url(#grit)"/>
  }
  if hold.has(:hollow) {
    <path class="hollow" d={shape.rim} transform="scale(0.9)"/>
  }
  if shape.thumb is some((x, y)) {
    <ellipse class="thumb" rx="5.5" ry="9" transform="translate({x} {y}) rotate(-32)"/>
  }
  if shape.bolt is some((x, y)) { <circle class="bolt" cx={x} cy={y} r="5.5"/> }
  for i, screw in shape.screws key i {
    <circle class="screw" cx={screw.0} cy={screw.1} r="3"/>
  }
}

// The part that the fingers use, which extends `reach` to each side.
view Grip(grip: Feature, reach: F64) {
  match grip {
    :lip => <g class="lip">
      <path class="recess" d="M{-reach},-6Q0,-15 {reach},-6Q0,16 {-reach},-6Z"/>
      <path class="ridge" d="M{-reach},-5Q0,18 {reach},-5"/>
    </g>
    :edge => <g class="edge">
      <path class="lit" d="M{-reach},2l4,-9H{reach - 4.0}l4,9Z"/>
      <path class="flank" d="M{-reach},2l3,5H{reach - 3.0}l3,-5Z"/>
    </g>
    :pocket => <g class="pocket">
      <ellipse class="lit" cy="2.5" rx={reach * 0.85 + 2.0} ry="10"/>
      <ellipse class="recess" rx={reach * 0.85} ry="9.5"/>
    </g>
    else => <ellipse class="slope" cy="2" rx={reach + 6.0} ry="15" fill="url(#dome)"/>
  }
}

// The lighting and textures that all pictures share. Draw this once.
pub view Paints() {
  <svg class="paints" aria-hidden="true">
    <defs>
      <radialGradient id="light" cx="0.38" cy="0.28" r="0.8">
        <stop offset="0" stop-color="white" stop-opacity="0.22"/>
        <stop offset="0.5" stop-color="gray" stop-opacity="0"/>
        <stop offset="1" stop-color="black" stop-opacity="0.3"/>
      </radialGradient>
      <radialGradient id="dome">
        <stop offset="0" stop-color="white" stop-opacity="0.6"/>
        <stop offset="1" stop-color="white" stop-opacity="0"/>
      </radialGradient>
      <linearGradient id="gloss" x2="1" y2="0.6">
        <stop offset="0.66" stop-color="white" stop-opacity="0"/>
        <stop offset="0.67" stop-color="white" stop-opacity="0.5"/>
        <stop offset="0.95" stop-color="white" stop-opacity="0"/>
      </linearGradient>
      <pattern
        id="grit"
        width="9"
        height="9"
        patternUnits="userSpaceOnUse"
        patternTransform="rotate(25)"
      >
        <path d="M1,1h1M6,3h1M3,7h1" stroke="black" stroke-opacity="0.3"/>
        <path d="M3,4h1M7,7h1" stroke="white" stroke-opacity="0.4"/>
      </pattern>
      <pattern id="grain" width="60" height="11" patternUnits="userSpaceOnUse">
        <path
          d="M0,3q15,-4 30,0t30,0M0,8q15,2 30,0t30,0"
          fill="none"
          stroke="#5c3510"
          stroke-opacity="0.3"
        />
      </pattern>
    </defs>
  </svg>
}
