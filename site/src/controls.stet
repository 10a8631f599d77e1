import icons { Icon }
import ./session
import ./wording

pub view Controls() {
  live remark = wording.remark(session.current, session.word, session.was_refused)

  <form on.submit={session.send_word()}>
    <input
      id="word"
      aria-label="Your word"
      aria-describedby="remark"
      placeholder="Type a word"
      autofocus
      autocomplete="off"
      autocapitalize="none"
      spellcheck="false"
      enterkeyhint="send"
      class.refused={session.was_refused}
      value={session.typed}
      on.input={session.set_typed(value)}
    />
    <button class="primary">"Send" <Icon name={icons.corner_down_left}/></button>
    <button type="button" on.click={session.drop_leaf()}>
      <Icon name={icons.leaf}/>"Drop a leaf"
    </button>
  </form>
  <p id="remark" role="status" class="tone-{@remark.tone.name}">{@remark.text}</p>
}
