// One machine's part of the timeline.
import ../drawing/arcs {
  DepthScale, Severity, arc_path, arrowhead_path, in_frame, severity, unconfirmed_path,
}
import ../drawing/frame { Frame }
import ../drawing/marks { mark_path }
import ../rules/machine { Machine }
import ../rules/rewinds { Rewind }
import ../state/playhead
import ../state/session
import ./input_row { InputRow, row_height }

const title_height = 24.0

fn lane_height(machine: Machine, scale: DepthScale) -> F64 {
  title_height + scale.pixels + 2.0 + F64(machine.remotes.size) * row_height
}

fn marked_depths(scale: DepthScale) -> List<Int> { [scale.deepest / 4, scale.deepest] }

// `recorded` has the rewinds that the machine made without any added delay.
pub view Lane(machine: Machine, recorded: [Rewind], frame: Frame, scale: DepthScale) {
  live name = session.recorded.players[machine.player]
  live baseline = title_height + scale.pixels

  <svg
    id="lane-{machine.player}"
    class="lane"
    style.height="{lane_height(machine, scale)}px"
    role="img"
    aria-label="Rewinds on {@name}'s machine"
  >
    <g transform="translate(0 {@baseline})">
      <path class="unconfirmed" d={unconfirmed_path(machine, frame, scale)}/>
      <OverrunMarks player={machine.player} frame={frame} top={-@baseline}/>
      <DepthLines frame={frame} scale={scale}/>
      for row, remote in machine.remotes {
        <InputRow remote={remote} frame={frame} top={2.0 + F64(row) * row_height}/>
      }
      if session.added_delay > 0 {
        <path class="recorded" d={arc_path(in_frame(recorded, frame), frame, scale)}/>
      }
      <Arcs machine={machine} frame={frame} scale={scale}/>
    </g>
    <text class="name" x="10" y="17">"{@name}'s machine"</text>
  </svg>
}

// A bar along the top of the lane, and a tint behind the arcs.
view OverrunMarks(player: Size, frame: Frame, top: F64) {
  <g transform="translate(0 {top})">
    <path class="over tint" d={mark_path(session.overruns, player, frame, -top)}/>
    <path class="over edge" d={mark_path(session.overruns, player, frame, 5.0)}/>
  </g>
}

view DepthLines(frame: Frame, scale: DepthScale) {
  for depth in marked_depths(scale) {
    y = -scale.height(depth)
    <line class="depth" x2={frame.pixels} y1={y} y2={y}/>
  }
}

view Arcs(machine: Machine, frame: Frame, scale: DepthScale) {
  live visible = in_frame(machine.rewinds, frame)
  live current = machine.rewinds.filter(rewind => rewind.at == playhead.now)

  for level in Severity.all {
    alike = @visible.filter(rewind => severity(rewind.depth()) == level)
    <path
      class="arcs {level.name}"
      class.dense={frame.tick_width() < 2.0}
      d={arc_path(alike, frame, scale)}
    />
    <path class="arrowheads {level.name}" d={arrowhead_path(alike, frame)}/>
  }
  <path class="current" d={arc_path(@current, frame, scale)}/>
}

// The labels of a lane's depth lines and rows of inputs. They're beside it, where no arc can reach.
pub view LaneLabels(machine: Machine, scale: DepthScale) {
  <div class="senders" style.height="{lane_height(machine, scale)}px">
    <div class="depths">
      for depth in marked_depths(scale) {
        <small class="depth" style.top="{title_height + scale.pixels - scale.height(depth)}px">
          {depth.with_noun("tick", "ticks")}
        </small>
      }
    </div>
    for remote in machine.remotes {
      <span style.line-height="{row_height}px">"{session.recorded.players[remote.player]} ›"</span>
    }
  </div>
}
