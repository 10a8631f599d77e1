import icons { Icon }
import ./rules/draft
import ./session
import ./typing
import ./wording

pub view Controls() {
  live remark = wording.remark(session.current, session.word, typing.was_refused)

  // The list of parades gives the focus back to its button, but a parade is opened to be played.
  task take_focus {
    restart on session.games_started

    Window.focus("word")
  }

  <form on.submit={session.send_word()}>
    <input
      id="word"
      aria-label="Your word"
      aria-describedby="remark"
      placeholder="Type a word"
      autofocus
      autocomplete="off"
      autocapitalize="none"
      spellcheck="false"
      enterkeyhint="send"
      class.refused={typing.was_refused}
      value={typing.text}
      on.input={typing.set(value)}
    />
    // A click on a button leaves the focus in the field, where Enter sends the word.
    <button class="primary" on.mousedown={event.prevent_default()}>
      "Send" <Icon name={icons.corner_down_left}/>
    </button>
    <div class="buttons" on.mousedown={event.prevent_default()}>
      <button type="button" on.click={session.drop_leaf()}>
        <Icon name={icons.leaf}/>"Drop a leaf"
      </button>
      <button type="button" disabled={not session.can_hint} on.click={session.take_hint()}>
        <Icon name={icons.lightbulb}/>"Hint ({session.hints_left})"
      </button>
      <button type="button" disabled={not session.can_take_back} on.click={session.take_back()}>
        <Icon name={icons.undo_2}/>"Take back ({session.take_backs_left})"
      </button>
    </div>
  </form>
  <p id="remark" role="status" class="tone-{@remark.tone.name}">{@remark.text}</p>
}

// Hears every key on the page, so that typing works wherever the focus has got to.
pub fn press(event: KeyEvent) {
  if session.current.is_over() or event.ctrl or event.meta or event.alt { return }
  is_letter = event.key.size == 1 and not draft.tidy(event.key).is_empty()
  match event.key {
    "-" => if not event.repeat { session.drop_leaf() }
    "<" => if not event.repeat { session.take_back() }
    "?" => session.take_hint()
    "Escape" => typing.clear()
    _ if is_letter and not event.in_text_field => typing.set(typing.text + event.key)
    else => return
  }

  event.prevent_default()
  Window.focus("word")
}
