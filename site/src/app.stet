import ./controls { Controls }
import ./scoreboard { Scoreboard }
import ./session
import ./wording

view Page() {
  <main class="dark">
    <header>
      <hgroup><h1>"The Leaf Parade"</h1><p>"Parade no. {session.current.number}"</p></hgroup>
      <Scoreboard shown={session.current}/>
    </header>
    <p>{wording.lineup(session.current, session.word)}</p>
    <section><Controls/></section>
  </main>
}
