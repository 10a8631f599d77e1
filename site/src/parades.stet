// The list of the parades that can be opened again.
import icons { Icon }
import widgets/dialog
import widgets/list_keys
import ./calendar
import ./diary
import ./rules/daily { Day }
import ./saves
import ./session
import ./wording

pub view Parades(on.close) {
  var today = Day(calendar.today())
  live days = diary.listed(@today)
  live numbered = saves.games()

  // The row that has the focus, counted through both lists.
  var focused: Size = 0

  fn move_focus(event: KeyEvent) {
    move = list_keys.move_for(event.key, :column) else return
    count = @days.size + @numbered.size
    next = list_keys.item_after(move, min(@focused, count - 1), count, :stop, _ => true) else return
    event.prevent_default()
    Window.focus_match("#parades button", next)
  }

  <dialog.Dialog aria-label="Parades" on.close={on.close()}>
    <header>
      <h2>"Parades"</h2>
      <button
        class="primary"
        on.click={
          session.open_new_parade()
          on.close()
        }
      >
        "New parade"
      </button>
      <button class="icon" aria-label="Close" on.click={on.close()}><Icon name={icons.x}/></button>
    </header>
    <div id="parades" on.keydown={move_focus(event)}>
      <h3>"Daily"</h3>
      <ul>
        for i, day in @days key day.date {
          <Row
            name={wording.day_name(day.date)}
            points="{wording.points_of(day.score, day.target)} points"
            is_over={day.is_over}
            is_today={i == 0}
            autofocus={i == 0}
            aria-current={session.day?.date == day.date}
            on.focus={@focused = i}
            on.click={
              session.open(:day(day.date))
              on.close()
            }
          />
        }
      </ul>
      <h3>"Numbered"</h3>
      if @numbered.is_empty() {
        <p>"None is saved yet. New parade starts one that never runs out."</p>
      }
      <ul>
        for i, game in @numbered key game.number {
          <Row
            name="Parade {game.number}"
            points="{game.score().with_commas()} points"
            is_over={game.is_over()}
            aria-current={session.current.number == game.number}
            on.focus={@focused = @days.size + i}
            on.click={
              session.open(:number(game.number))
              on.close()
            }
          />
        }
      </ul>
    </div>
  </dialog.Dialog>
}

view Row(name: Str, points: Str, is_over: Bool, is_today: Bool = false, ...button) {
  <li>
    <button ...>
      <span class="name">
        <strong>{name}</strong>
        if is_today { " " <small>"Today"</small> }
      </span>
      " "
      <span class="points">{points}</span>
      " "
      <span class="state" class.going={not is_over}>
        if is_over { "Over" } else { "Not over" }
      </span>
    </button>
  </li>
}
