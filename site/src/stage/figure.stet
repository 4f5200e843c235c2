// A musician and their instrument, standing on the origin.
import ../rules/musician { Musician }
import ./gesture { Gesture }

pub view Figure(musician: Musician, gesture: Gesture, sway: F64) {
  <g class="skin-{musician.number * 3 % 4} hair-{musician.number % 5}">
    <ellipse class="shadow" rx="27" ry="4.5"/>
    <path class="legs" d="M-5 -34l-2 32h-4M5 -34l2 32h4"/>
    <g transform="rotate({sway} 0 -30)">
      <path class="coat" d="M-12 -58q0 -8 12 -8t12 8l2 28h-28z"/>
      <path class="shirt" d="M-4 -66h8l-4 15z"/>
      <g transform="translate(0 {1.5 * gesture.effort - 76.0})"><Head number={musician.number}/></g>
      match musician.instrument {
        :bass => <Bass gesture={gesture}/>
        :drums => <Sticks gesture={gesture}/>
        :fiddle => <Fiddle gesture={gesture}/>
        :horn => <Horn gesture={gesture}/>
      }
    </g>
    if musician.instrument == :drums { <DrumKit gesture={gesture}/> }
  </g>
}

view Head(number: Int) {
  if number % 4 == 0 and number != musician.bassist.number {
    <path class="hair" d="M-13 0a13 13 0 0 1 26 0l1 12h-28z"/>
  }
  if number % 4 == 2 { <circle class="hair" cy="-14" r="6"/> }
  <circle class="skin" r="11"/>
  <path class="hair" d="M-11.5 0a11.5 12 0 0 1 23 0q-4 -3 -6 -7q-8 5 -17 7z"/>
  <path class="face" d="M-6 1q2 2 4 0M2 1q2 2 4 0M-2 6q2 1.5 4 0"/>
  if number == musician.bassist.number {
    <path class="hat" d="M-11 -5l-3 -10q14 -5 28 0l-3 8 6 3z"/>
    <circle class="brass" cy="-11" r="2.3"/>
  } else if number % 4 == 1 {
    <path class="hat" d="M-16 -5v-3h6l2 -10h16l2 10h6v3z"/>
  }
}

view Bass(gesture: Gesture) {
  <g transform="translate(19 0) rotate(-5)">
    <path
      class="wood"
      d="M0 -66c14 0 15 14 10 22c12 8 13 37 -10 37s-22 -29 -10 -37c-5 -8 -4 -22 10 -22z"
    />
    <path class="ebony" d="M0 -38v-58M0 -20v19"/>
    <path class="face" d="M-8 -36q-3 6 0 13M8 -36q3 6 0 13M-4 -28h8"/>
    <circle class="wood" cy="-98" r="4"/>
    <path class="string" d="M0 -94q{6.0 * gesture.effort} 45 0 74"/>
  </g>
  <Arm from={10} x={14.0} y={5.0 * gesture.stroke - 74.0}/>
  <Arm from={-10} x={14.0 - 8.0 * gesture.effort} y={-42.0}/>
}

view Fiddle(gesture: Gesture) {
  live bow = 8.0 * gesture.stroke

  <Arm from={10} x={32.0} y={-66.0}/>
  <g transform="translate(5 -64) rotate(-8)">
    <path class="wood" d="M0 0c0 -9 9 -8 11 -4c4 -4 10 -2 10 4s-6 8 -10 4c-2 4 -11 5 -11 -4z"/>
    <path class="ebony" d="M12 0h21"/>
  </g>
  <path class="stick" d="M{5.0 + 0.5 * @bow} {-48.0 - @bow}l20 -40"/>
  <Arm from={-10} x={5.0 + 0.5 * @bow} y={-48.0 - @bow}/>
}

view Horn(gesture: Gesture) {
  <g transform="translate(3 -70) rotate({4.0 - 18.0 * gesture.effort})">
    <path class="tubing" d="M0 0h26M10 0c-5 8 0 8 6 8s10 0 7 -8M13 -4v10M18 -4v10"/>
    <path class="brass" d="M24 -1.5q10 0 15 -8v19q-5 -8 -15 -8z"/>
  </g>
  <Arm from={10} x={23.0} y={-63.0 - 6.0 * gesture.effort}/>
  <Arm from={-10} x={14.0} y={-63.0 - 4.0 * gesture.effort}/>
}

view Sticks(gesture: Gesture) {
  for side in [-1, 1] {
    (x, lift) = (F64(side) * 17.0, F64(side) * gesture.stroke)
    <path class="stick" d="M{x} {-50.0 - 4.0 * lift}l{side * 14} {-4.0 - 11.0 * lift}"/>
    <Arm from={side * 10} x={x} y={-50.0 - 4.0 * lift}/>
  }
}

view DrumKit(gesture: Gesture) {
  <path class="stand" d="M-24 -30v30M28 -52v52"/>
  <ellipse
    class="brass"
    rx="13"
    ry="2.2"
    transform="translate(28 -52) rotate({12.0 * gesture.effort})"
  />
  <rect class="shell" x="-34" y="-39" width="21" height="10" rx="2"/>
  <circle class="drumhead" cy="-19" r={17.0 + gesture.effort}/>
  <circle class="coat" cy="-19" r="5"/>
}

// The arm hangs from a shoulder, and bends to reach the hand.
view Arm(from: Int, x: F64, y: F64) {
  <path class="sleeve" d="M{from} -60Q{from * 2} -46 {x} {y}"/>
  <circle class="skin" cx={x} cy={y} r="3.2"/>
}
