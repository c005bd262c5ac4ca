// What makes the map a place: its river, hills and town, and a scale. None of it affects the sums.
import ./district

const hills: List<(Int, Int)> = [
  (232, 190), (276, 166), (196, 244), (262, 232), (128, 322), (140, 410), (186, 440), (96, 492),
  (150, 520), (318, 110),
]

const trees: List<(Int, Int)> = [
  (420, 84), (556, 120), (596, 160), (560, 214), (640, 196), (388, 232),
]

pub view Scenery() {
  <g class="scenery" aria-hidden="true">
    <path
      class="river"
      d="M290 270C340 310 310 380 372 420S470 440 470 520 400 600 450 650 540 690 566 752 620 826 690 822 750 890 802 928"
    />
    <path class="river stream" d="M668 262C620 300 650 380 590 410S520 470 470 520"/>
    for i, (x, y) in hills key i {
      <path class="mark" d="M{x - 20} {y}l14 -22 10 14 5 -7 11 15"/>
    }
    for i, (x, y) in trees key i { <path class="mark" d="M{x} {y}v-10m-9 0h18l-9 -20z"/> }
    <circle class="town" cx="640" cy="768" r="186"/>
    <text class="place" x="640" y="566">"Neelgaon town"</text>
    <text class="place" x="210" y="590">"Kali Hills"</text>
  </g>
  <g class="rule" aria-hidden="true">
    <path d="M30 1030v12h{10 * district.plots_per_km}v-12"/>
    <text x="130" y="1026">"10 km"</text>
    <path d="M890 110v-60m-11 20l11 -20 11 20"/>
    <text x="890" y="38">"N"</text>
  </g>
}
