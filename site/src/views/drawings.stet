// The two plans that are among the scans. They're pictures, so their lettering can't be marked.
import ../paper/scan { Drawing }

pub view DrawingPicture(drawing: Drawing) {
  <g class="drawing">
    <rect x="66" y="160" width="486" height="500"/>
    <path d="M510 240v-50l-8 20h16l-8-20"/>
    <text x="505" y="256">"N"</text>
    match drawing {
      :site_plan => <SitePlan/>
      :route_map => <RouteMap/>
    }
  </g>
}

view SitePlan() {
  <path class="water" d="M66 540q120-40 240-10t246-20v150H66z"/>
  <path class="heavy" d="M66 515q120-40 240-10t246-20"/>
  <path class="heavy" d="M160 260h220v160H160zM380 310h80v110h-80"/>
  <circle cx="220" cy="340" r="30"/>
  <circle cx="315" cy="340" r="30"/>
  <path d="M220 310V190M315 310v-80h-95M110 420h34v34h-34z"/>
  <path class="dashed" d="M345 420v100M357 420v100"/>
  <path class="pen" d="M337 496l28 28m0-28l-28 28"/>
  <text x="215" y="345">"A"</text>
  <text x="310" y="345">"B"</text>
  <text x="398" y="370">"STORE"</text>
  <text x="228" y="200">"TO CASTLE HILL"</text>
  <text x="364" y="460">"CABLE DUCT"</text>
  <text x="90" y="472">"VALVE PIT"</text>
  <text x="250" y="600">"RIVER VELDRA"</text>
}

view RouteMap() {
  <path class="water" d="M120 400q40-70 120-40t40 90-110 50-50-100z"/>
  <path class="dashed heavy" d="M100 190q280 40 310 200t80 250"/>
  <path class="pen" d="M120 230q240 20 265 170t45 190"/>
  for (x, y) in [(120, 230), (270, 268), (360, 338), (402, 490), (430, 590)] key x {
    <circle cx={x} cy={y} r="6"/>
  }
  <text x="85" y="258">"SPRINGS"</text>
  <text x="180" y="290">"ORLEC HALT"</text>
  <text x="300" y="350">"GEESE"</text>
  <text x="325" y="500">"CUTTING"</text>
  <text x="322" y="596">"CASTLE HILL"</text>
  <text x="155" y="435">"SEDGE MARSH"</text>
  <text x="430" y="380">"RAILWAY"</text>
}
