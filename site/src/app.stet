import ./controls { Controls }
import ./scoreboard { Scoreboard }
import ./session
import ./stage { Stage }

view Page() {
  <main class="dark" style.height="{stage.frame.height}px">
    <Stage/>
    <header>
      <hgroup><h1>"The Leaf Parade"</h1><p>"Parade no. {session.current.number}"</p></hgroup>
      <Scoreboard shown={session.current}/>
    </header>
    <section style.top="{stage.frame.panel_top}px"><Controls/></section>
  </main>
}
