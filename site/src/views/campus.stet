// The picture of the campus. Its units are the meters in which the lots are placed.
import ../rules/lot { Lot }

pub const campus_width = 1000
pub const campus_height = 760

const trees = [
  (40, 330), (75, 385), (110, 335), (300, 60), (585, 225), (420, 230), (945, 330), (935, 560),
  (965, 615), (300, 660), (280, 420), (700, 720), (590, 455), (420, 735), (700, 60), (950, 240),
]

pub view Campus(children: view()) {
  <svg viewBox="0 0 {campus_width} {campus_height}" aria-hidden="true">
    <rect class="grass" width={campus_width} height={campus_height}/>
    <path class="river" d="M-20 560C70 590 60 680 170 700S270 780 300 800"/>
    <path class="road" d="M365 0V760M650 0V760M0 480H365M365 520H1000M365 285H1000"/>
    <path
      class="lane"
      d="M250 250H365M500 110H365M800 170V285M490 370H365M790 420V520M510 620V520M810 640H650M170 540V480"
    />
    <rect class="building" x="35" y="45" width="215" height="140" rx="70"/>
    <rect class="field" x="75" y="80" width="135" height="70" rx="12"/>
    <path class="yard-lines" d="M108 80v70M142 80v70M176 80v70"/>
    <rect class="building" x="425" y="14" width="150" height="48" rx="24"/>
    <path
      class="building"
      d="M745 40h200v135h-60v-85h-140zM870 385h100v105h-100zM560 545h65v55h-65zM560 705h65v45h-130v-30h65zM875 655h80v70h-80zM560 315h65v85h-65z"
    />
    for i, tree in trees key i {
      <circle class="tree" cx={tree.0} cy={tree.1} r={18 + i % 3 * 4}/>
    }
    for lot in Lot.all {
      <rect class="asphalt" x={lot.x - 62} y={lot.y - 38} width="124" height="76" rx="10"/>
      <path class="bays" d="M{lot.x - 52} {lot.y - 20}h104M{lot.x - 52} {lot.y + 20}h104"/>
    }
    children()
  </svg>
}
