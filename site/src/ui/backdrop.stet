// The sky, the ranges and the sea, lit for the time of day.
import ../ticks { Tick }

const stars = [
  (90, 22), (210, 48), (330, 16), (470, 38), (560, 12), (700, 52), (820, 24), (950, 44), (1080, 14),
  (1190, 56), (1300, 28), (1370, 70),
]

pub view Backdrop(now: Tick) {
  // The sun rises at 06:00 and sets at 18:00, and then the moon takes the same path.
  live turn = F64(ticks.minute_of_day(now) - 360) / 720.0
  live sun_height = (@turn * 3.14159).sin()
  live daylight = (0.45 + @sun_height * 1.6).clamp(0.0, 1.0)
  live glow = (1.0 - @sun_height.abs() * 2.6).clamp(0.0, 1.0)
  live across = @turn - @turn.floor()

  <g aria-hidden="true">
    <defs>
      <linearGradient id="day-sky" x2="0" y2="1">
        <stop offset="0" stop-color="#3f7fb8"/><stop offset="1" stop-color="#b5d3df"/>
      </linearGradient>
      <linearGradient id="glow" x2="0" y2="1">
        <stop offset="0" stop-color="#6a4a8c" stop-opacity="0.3"/>
        <stop offset="1" stop-color="#ff9d52"/>
      </linearGradient>
      <linearGradient id="earth" x2="0" y2="1">
        <stop offset="0" stop-color="#5c3122"/><stop offset="1" stop-color="#24140f"/>
      </linearGradient>
      <linearGradient id="sea" x2="0" y2="1">
        <stop offset="0" stop-color="#2b7f92"/><stop offset="1" stop-color="#0e3547"/>
      </linearGradient>
    </defs>
    <rect width="1400" height="126" fill="#0d1430"/>
    for (x, y) in stars key x { <circle cx={x} cy={y} r="1.1" fill="#dfe6ff"/> }
    <rect class="fades" width="1400" height="126" fill="url(#day-sky)" opacity={@daylight}/>
    <rect class="fades" width="1400" height="126" fill="url(#glow)" opacity={@glow}/>
    <circle
      cx={1260.0 - 1120.0 * @across}
      cy={118.0 - 96.0 * @sun_height.abs()}
      r={if 0.0 <= @turn < 1.0 { 15 } else { 9 }}
      fill={if 0.0 <= @turn < 1.0 { "#fff0c2" } else { "#dfe6ff" }}
    />
    <path
      fill="#8a4f3d"
      d="M0 126V84l46-4 22-18h96l20 20 60 6 26 20 120 4 30-14h110l34 18 190 4 24-9h70l40 15z"
    />
    <path fill="#6d3a2a" d="M0 126V106l90-3 24-13h70l28 18 130 8 200 10z"/>
    <rect y="125" width="1400" height="185" fill="url(#sea)"/>
    <path
      fill="url(#earth)"
      stroke="#c9a27a"
      stroke-opacity="0.5"
      stroke-width="2"
      d="M-2 125H990q70 14 70 70t14 117H-2z"
    />
    <rect class="fades" width="1400" height="310" fill="url(#nightfall)" opacity={1.0 - @daylight}/>
    <linearGradient id="nightfall" x2="0" y2="1">
      <stop offset="0.1" stop-color="#0d1430" stop-opacity="0"/>
      <stop offset="0.4" stop-color="#0d1430" stop-opacity="0.45"/>
      <stop offset="1" stop-color="#070a18" stop-opacity="0.5"/>
    </linearGradient>
  </g>
}
