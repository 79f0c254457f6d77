import ../rules/cabin { Cabin }
import ../rules/line { Line }
import ../rules/rope { cabin_count, length }
import ../rules/stations { Station }
import ./layout

// `lead` is how many meters the rope has run since the last whole second.
pub view Cabins(line: Line, lead: F64) {
  <g class="on-rope">
    for number in 0..cabin_count {
      position = line.rope.position(number)
      place = layout.cabin_placement(min(F64(position) + lead, F64(length)))
      <g
        class={if position < Station.centro.meters { "going-down" } else { "going-up" }}
        transform="translate({place.grip.pair()}) scale({place.scale.to_fixed(2)})"
      >
        <CabinShape cabin={line.cabins[number]}/>
      </g>
    }
  </g>
}

// A cabin has the color of the station that it's reserved for, and a rider that of their stop.
view CabinShape(cabin: Cabin) {
  <g class="cabin for-{(cabin.reserved_for else Station.wayra).name}">
    <path class="hanger" d="M-4 0h8M0 0v12"/>
    <rect class="body" x="-18" y="11" width="36" height="39" rx="8"/>
    <rect class="window" x="-16" y="15" width="32" height="18" rx="4"/>
    for seat, rider in cabin.riders key seat {
      <circle class="for-{rider.to.name}" cx={seat % 5 * 6 - 12} cy={28 - seat / 5 * 7} r="2.3"/>
    }
    <text y="46">
      if cabin.reserved_for is some(station) { "{station.initial()}·" }
      "{cabin.riders.size}"
    </text>
  </g>
}
