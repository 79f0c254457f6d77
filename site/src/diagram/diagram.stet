// The moving picture of the line.
import ../rules/clock { minute }
import ../rules/shift { Shift }
import ../rules/stations { Station }
import ./cabins { Cabins }
import ./disruptions { ConnectingLine, PauseNotice, WindStreaks }
import ./frame { Frame }
import ./layout
import ./platforms { StationShape }
import ./scenery { Scenery }

pub view Diagram(shift: Shift, part_second: F64) {
  <Frame><Picture shift={shift} part_second={part_second}/></Frame>
}

view Picture(shift: Shift, part_second: F64) {
  time = F64(shift.now) + part_second

  <svg viewBox="0 0 {layout.width} {layout.height}" role="img" aria-label="The Kantuta line">
    <Scenery minute_start={shift.now - shift.now % minute}/>
    <WindStreaks wind={shift.wind()} time={time}/>
    <ConnectingLine coming={shift.morning.next_crowd(shift.now)} time={time}/>
    for station in Station.all {
      <StationShape station={station} line={shift.line} now={shift.now}/>
    }
    <path class="rope" d={layout.rope_path()}/>
    <Cabins line={shift.line} lead={part_second * F64(shift.line.rope.next_move(shift.wind()))}/>
    if shift.line.rope.is_paused() {
      <PauseNotice stations={shift.line.paused_at} seconds={shift.line.rope.seconds_paused}/>
    }
  </svg>
}
