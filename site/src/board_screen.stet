// The scoreboard, which is everyone's first screen.
import locale
import ../../share/roles { Role }
import ../../src/board { Board }
import ./figures { BigFigures }
import ./layout { Shell }
import ./queries { QueriesColumn }
import ./signal
import ./stet_warnings { SpokenNotices }
import ./truck_lines { TruckLines }
import ./wording
import ../../src/account

// This awaits nothing, so it's drawn at once from the results that `Layout` keeps.
view BoardScreen() at "/" in Shell {
  live board = Server.board.current()
  live me = Server.account.me()

  if @board is some(board) and @me is some(me) {
    <Scoreboard current={board} role={me.role}/>
  } else if @board.failure is some(error) {
    <main class="doorway"><h1>{error.message}</h1></main>
  }
}

view Scoreboard(current: Board?, role: Role) {
  <main class="board">
    if current is some(board) {
      <ShiftHeading board={board} is_foreman={role is :foreman}/>
      <BigFigures figures={board.figures} target={board.shift.plan.target}/>
      <div class="below">
        <TruckLines board={board} role={role}/>
        <QueriesColumn
          queries={board.queries}
          rulings={board.rulings}
          is_foreman={role is :foreman}
        />
      </div>
      <SpokenNotices/>
    } else if role is :foreman {
      <FirstSteps/>
    } else {
      <p class="empty">"The board will appear here when the foreman starts the first shift."</p>
    }
  </main>
}

view ShiftHeading(board: Board, is_foreman: Bool) {
  <header>
    <h1>{board.shift.plan.name}</h1>
    // On a narrow screen the column is below the trucks, out of sight. This is always drawn, so
    // that a first query doesn't move the trucks.
    <a class="to-queries" class.muted={board.queries.count.loads == 0} href="#queries">
      {board.queries.count.loads.with_noun("query", "queries")}
    </a>
    // On a phone a badge takes the times' place, since a second row would move the trucks.
    <p class="times">
      if signal.is_lost {
        <strong class="no-signal">
          "No signal. Last up to date at {locale.moment_time(board.as_of)}."
        </strong>
      } else {
        <span class.wide-only={board.shift.ending is not none or board.figures.is_overtime}>
          {wording.shift_times(board.shift)}
        </span>
        if board.shift.ending is not none {
          <span class="badge warning">"Shift ended"</span>
          if is_foreman { <a href="/shift">"Start the next"</a> }
        } else if board.figures.is_overtime {
          <span class="badge warning">"Past its planned end"</span>
          if is_foreman { <a href="/shift">"Hand over"</a> }
        }
      }
    </p>
    if board.handover is some(handover) and not handover.note.is_blank() {
      <p class="handover"><strong>"Handover from {handover.foreman}: "</strong> {handover.note}</p>
    }
  </header>
}

view FirstSteps() {
  <div class="first-steps">
    <h1>"Three things before the first load"</h1>
    <ol>
      <li><a href="/fleet">"Add your trucks"</a> ", each with its payload."</li>
      <li>
        <a href="/crew">"Invite the crew"</a> ", and put each at the loader or a tipping point."
      </li>
      <li><a href="/shift">"Start a shift"</a> ", with its target."</li>
    </ol>
  </div>
}
