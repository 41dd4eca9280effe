// One shape of the print. Its color comes from a different block than its outline, and misses.
pub view Block(d: Str, dye: Literal = "cream") {
  <path class="misprint {dye}" d={d}/>
  <path class="line" d={d}/>
}

// An arm, drawn as a thick line along `d`.
pub view Sleeve(d: Str) {
  <path class="sleeve-edge" d={d}/>
  <path class="sleeve" d={d}/>
}

// A cap with the middle of its peak at (0, 0).
pub view Cap() {
  <g class="cap">
    <Block dye="rust" d="M-16 0C-17 -20 17 -20 16 0Z"/>
    <path class="cream" d="M-3 -14H3L5 -1H-5Z"/>
    <path class="peak" d="M-18 -2H17Q27 -1 29 5Q8 1 -18 3Z"/>
  </g>
}
