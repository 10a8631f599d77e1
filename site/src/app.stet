import icons { Icon }
import widgets/dialog
import widgets/toasts
import ./controls { Controls }
import ./replay
import ./results { Results }
import ./saves
import ./scoreboard { Scoreboard }
import ./session
import ./stage { Stage }

view Page() {
  <main class="dark" on.keydown={controls.press(event)} style.height="{stage.frame.height}px">
    <Stage/>
    <header>
      <Title/>
      <Scoreboard shown={replay.shown}/>
      <Tools/>
    </header>
    <section style.top="{stage.frame.panel_top}px">
      if session.current.is_over() { <Results/> } else { <Controls/> }
    </section>
    <dialog.ConfirmDialog/>
    <toasts.ToastList/>
  </main>
}

view Title() {
  <hgroup>
    <h1>"The Leaf Parade"</h1>
    if replay.position is none {
      <p>
        "Parade no. {session.current.number}"
        if saves.best_score > 0 { " · Your best: {saves.best_score.with_commas()}" }
      </p>
    } else {
      <p class="replaying">"Replay of a better parade"</p>
    }
  </hgroup>
}

view Tools() {
  <div class="tools">
    <button disabled={session.current.is_over()} on.click={await ask_to_finish()}>
      <Icon name={icons.flag}/>"Finish"
    </button>
  </div>
}

fn ask_to_finish() {
  detail = "The scouts will then look for a better way to send the same ants."
  if await dialog.confirm(
    "Finish this parade?",
    detail: detail,
    accept: "Finish it",
    decline: "Keep playing",
  ) {
    session.finish()
  }
}
