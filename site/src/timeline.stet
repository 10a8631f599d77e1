// The player's moves above the better parade's, lined up place by place.
import ./replay
import ./rules/game { Turn }
import ./session
import ./wording

const place_width = 17

pub view Timeline() {
  // Keeps the move that's being replayed in view, or else the first one that differs.
  task follow_replay {
    restart on replay.position

    better = replay.better else return
    moves = replay.position else better.moves_shared_with(session.current)
    place = better.turns[..moves].sum(turn => turn.steps.size)
    Window.scroll("timeline", max(place - 5, 0) * place_width, 0)
  }

  <div id="timeline">
    <div class="track">
      <strong>"Yours"</strong>
      <ol aria-label="Your parade">
        for i, turn in session.current.turns key i {
          <li style.width="{turn.steps.size * place_width}px">
            <span class="move"><Letters turn={turn}/></span>
          </li>
        }
      </ol>
    </div>
    if replay.better is some(better) {
      <div class="track">
        <strong>"Better"</strong>
        <ol aria-label="The better parade">
          for i, turn in better.turns key i {
            <li style.width="{turn.steps.size * place_width}px">
              <button
                class="move"
                aria-current={replay.position == i}
                on.click={replay.watch_from(i)}
              >
                <Letters turn={turn}/>
              </button>
            </li>
          }
        </ol>
      </div>
    }
  </div>
}

view Letters(turn: Turn) {
  for i, step in turn.steps key i {
    letter = wording.capital(session.current.letters()[step.ant])
    if step.has_leaf { "{letter}" } else { <del>{letter.lower_ascii()}</del> }
  }
}
