// The drawings of the kit's pieces. Each is centered on the origin.
import ../rules/kit { Piece }

// The gradients that the pieces are painted with.
pub view Paints() {
  <defs>
    <radialGradient id="head" cx="42%" cy="38%" r="70%">
      <stop offset="0" stop-color="#fbf8f0"/>
      <stop offset="1" stop-color="#c9c4b8"/>
    </radialGradient>
    <linearGradient id="bronze" x1="0" y1="0" x2="1" y2="1">
      <stop offset="0" stop-color="#86703f"/>
      <stop offset="0.35" stop-color="#e2cf9a"/>
      <stop offset="0.6" stop-color="#b39a5e"/>
      <stop offset="1" stop-color="#93794a"/>
    </linearGradient>
    <linearGradient id="shell">
      <stop offset="0" stop-color="#12303f"/>
      <stop offset="0.4" stop-color="#2f7391"/>
      <stop offset="1" stop-color="#102a37"/>
    </linearGradient>
  </defs>
}

pub view Drum(piece: Piece) {
  live radius = F64(piece.radius)

  <circle class="shadow" cx="2" cy="3.5" r={@radius + 1.0}/>
  <circle fill="url(#shell)" cy="2.2" r={@radius}/>
  for lug in 0..8 {
    <rect
      class="chrome"
      x="-1.1"
      y={-@radius - 1.3}
      width="2.2"
      height="3"
      rx="0.7"
      transform="rotate({lug * 45 + 22})"
    />
  }
  <circle class="hoop" fill="url(#head)" r={@radius - 0.6}/>
  <circle class="wear" r={@radius * 0.3}/>
  <text y={-@radius * 0.36}>{piece.label}</text>
}

pub view Cymbal(piece: Piece) {
  live radius = F64(piece.radius)

  <circle class="shadow" cx="3.5" cy="6" r={@radius}/>
  if piece == :hi_hat { <circle fill="#65532c" cy="1.4" r={@radius}/> }
  <circle fill="url(#bronze)" r={@radius}/>
  for ring in 3..10 { <circle class="groove" r={@radius * F64(ring) / 10.0}/> }
  <circle class="bell" fill="url(#bronze)" r={@radius * 0.22}/>
  <circle fill="#1b1d24" r="1.3"/>
  <text y={-@radius * 0.42}>{piece.label}</text>
}

// The toe is toward the top, and the ball of the foot is at the origin.
pub view Pedal() {
  <rect class="shadow" x="-7" y="-12" width="15" height="30" rx="4"/>
  <rect class="chrome" x="-7.5" y="-13" width="15" height="2.4" rx="1.2"/>
  <path class="footboard" d="M -5 -10 H 5 Q 7 0 4.5 16 H -4.5 Q -7 0 -5 -10 Z"/>
  <path class="tread" d="M -3 -7 h 6 M -3 -3 h 6 M -3 1 h 6 M -3 5 h 6 M -4 10 h 8"/>
}

// It lies on its side, just beyond its pedal.
pub view BassDrum() {
  <rect class="shadow" x="-21" y="-45" width="46" height="34" rx="3"/>
  <rect fill="url(#shell)" x="-22" y="-47" width="44" height="32"/>
  for rod in [-16.0, -6.0, 6.0, 16.0] key rod.bits() {
    <rect class="chrome" x={rod - 0.4} y="-47" width="0.8" height="32" opacity="0.5"/>
  }
  <rect class="wood" x="-23" y="-49" width="46" height="3" rx="1"/>
  <rect class="wood" x="-23" y="-17" width="46" height="3" rx="1"/>
}
