// A telephone that rings once the books are apart.
import math

pub view Telephone() {
  <svg viewBox="0 0 260 170" aria-hidden="true">
    <ellipse class="shadow" cx="130" cy="160" rx="88" ry="7"/>
    <path class="cord" d={cord()}/>
    <path class="dark" d="M98 46h12v20H98zM150 46h12v20h-12zM70 152h20v8H70zM170 152h20v8h-20z"/>
    <path
      class="shell"
      d="M102 62h56q12 0 17 12l24 62q6 19-13 19H74q-19 0-13-19l24-62q5-12 17-12z"
    />
    <circle class="dial" cx="130" cy="109" r="35"/>
    for hole in 0..10 {
      angle = math.tau * (F64(hole) + 3.0) / 12.0
      <circle class="hole" cx={130.0 + 25.0 * angle.cos()} cy={109.0 + 25.0 * angle.sin()} r="5.2"/>
    }
    <path class="red" d="M130 96a13 13 0 0 0 0 26z"/>
    <path class="blue" d="M130 96a13 13 0 0 1 0 26z"/>
    <path
      class="shell receiver"
      d="M130 24q52 0 72 14q12 9 10 26q-1 5-6 5h-30q-6 0-6-6v-9q0-8-40-8t-40 8v9q0 6-6 6H54q-5 0-6-5q-2-17 10-26q20-14 72-14z"
    />
    <path
      class="rings"
      d="M40 36q4-14 17-21M26 30q6-19 23-28M220 36q-4-14-17-21M234 30q-6-19-23-28"
    />
  </svg>
}

// Loops that hang from the receiver down to the base.
fn cord() -> Text {
  var path = "M52 66"
  for step in [-9, -7, -4, 0, 3, 7, 10, 12] { path.add(" a7 5.5 0 1 0 {step} 9") }
  path
}
