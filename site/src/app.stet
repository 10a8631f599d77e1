import icons { Icon }
import widgets/dialog
import widgets/toasts
import widgets/tooltips
import ./controls { Controls }
import ./help { Help }
import ./parades { Parades }
import ./replay
import ./results { Results }
import ./saves
import ./scoreboard { Scoreboard }
import ./session
import ./sound
import ./stage { Stage }
import ./wording

view Page() {
  <main class="dark" on.keydown={controls.press(event)} style.height="{stage.frame.height}px">
    <Stage/>
    <header>
      <Title/>
      <Scoreboard shown={replay.shown}/>
      <Tools/>
    </header>
    <section style.top="{stage.frame.panel_top}px">
      if session.current.is_over() { <Results key={session.games_started}/> } else { <Controls/> }
    </section>
    <dialog.ConfirmDialog/>
    <toasts.ToastList/>
    <tooltips.Tooltips/>
  </main>
}

view Title() {
  <hgroup>
    <h1>"The Leaf Parade"</h1>
    if replay.position is not none {
      <p class="replaying">"Replay of a better parade"</p>
    } else if session.day is some(day) {
      <p>
        if session.mode is :practice(_) { <strong>"Practice"</strong>" · " }
        <span>{wording.day_name(day.date)}</span>
        " · "
        <span>"Target: {day.target.with_commas()}"</span>
      </p>
    } else {
      <p>
        "Parade {session.current.number}"
        if saves.best_score > 0 { " · Best: {saves.best_score.with_commas()}" }
      </p>
    }
  </hgroup>
}

view Tools() {
  var shows_help = false
  var shows_parades = false

  if @shows_help { <Help on.close={@shows_help = false}/> }
  if @shows_parades { <Parades on.close={@shows_parades = false}/> }
  <div class="tools">
    <button
      class="parades"
      aria-label="Parades"
      data-tip="Parades"
      on.click={@shows_parades = true}
    >
      <Icon name={icons.calendar_days}/><span>"Parades"</span>
    </button>
    <button
      class="icon"
      aria-label="How to play"
      data-tip="How to play"
      on.click={@shows_help = true}
    >
      <Icon name={icons.circle_question_mark}/>
    </button>
    <button
      class="icon"
      aria-label="Sound"
      data-tip="Sound"
      aria-pressed={sound.is_on}
      on.click={sound.toggle()}
    >
      <Icon name={if sound.is_on { icons.volume_2 } else { icons.volume_x }}/>
    </button>
    <button disabled={session.current.is_over()} on.click={await ask_to_finish()}>"Finish"</button>
  </div>
}

fn ask_to_finish() {
  warning = if session.mode is :first_try(_) {
    " This will be your result for the day."
  } else {
    ""
  }

  if await dialog.confirm(
    "Finish this parade?",
    detail: wording.ending(session.current) + warning,
    accept: "Finish it",
    decline: "Keep playing",
  ) {
    session.finish()
  }
}
