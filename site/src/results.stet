// What a player sees in place of the controls once the parade is over.
import icons { Icon }
import widgets/toasts
import ./address
import ./replay
import ./rules/daily { Day }
import ./session
import ./timeline { Timeline }
import ./wording

pub view Results() {
  // The focus goes to the heading, so that one Enter too many can't press a button.
  <div class="summary">
    <h2 tabindex="-1" autofocus>"The parade is over."</h2>
    if session.day is some(day) {
      <p id="target">{wording.against_target(session.current, day)}</p>
    }
    <p id="comparison">{wording.comparison(session.current, replay.better)}</p>
  </div>
  <Timeline/>
  <footer>
    if replay.better is not none { <ReplayButtons/> }
    <button class.primary={replay.better is none} on.click={session.open_new_parade()}>
      "New parade"
    </button>
    <button on.click={session.try_again()}>"Try again"</button>
    if session.mode is :first_try(day) {
      <button on.click={share(day)}>"Share"</button>
    } else {
      <button on.click={copy_link()}>"Copy link"</button>
    }
  </footer>
}

view ReplayButtons() {
  <button class="primary" on.click={replay.toggle()}>
    if replay.is_playing {
      <Icon name={icons.pause}/>"Pause the replay"
    } else {
      <Icon name={icons.play}/>"Watch the replay"
    }
  </button>
  <button disabled={replay.position is none} on.click={replay.close()}>"My garden"</button>
}

action copy_link() {
  skip if running

  link = address.link_to(session.name)
  if await Clipboard.write(link) {
    toasts.show("Link copied. Whoever opens it gets the same ants.", kind: :success)
  } else {
    toasts.show("The link couldn’t be copied. It’s {link}", kind: :error, duration: 0s)
  }
}

action share(day: Day) {
  skip if running

  text = wording.shared(
    day,
    session.current,
    session.hints_used,
    session.take_backs_used,
    address.link_to(session.name),
  )
  if await Clipboard.write(text) {
    toasts.show("Result copied. It gives away none of your words.", kind: :success)
  } else {
    toasts.show("The result couldn’t be copied. Here it is: {text}", kind: :error, duration: 0s)
  }
}
