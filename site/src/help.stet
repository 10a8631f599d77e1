import widgets/dialog
import ./rules/attempt { take_backs_per_try }
import ./rules/game { drop_limit }
import ./rules/scoring
import ./wording
import ./words/dictionary

const keys: List<(Str, Str)> = [
  ("Enter", "send"), ("Esc", "clear"), ("-", "drop"), ("?", "hint"), ("<", "take back"),
]

pub view Help(on.close) {
  <dialog.Dialog aria-label="How to play" on.close={on.close()}>
    <h2 tabindex="-1" autofocus>"How to play"</h2>
    <p>
      "Type a word, or tap the ants, and the leaders shuffle into that order. "
      <strong>"No ant will gain or lose more than two places."</strong>
    </p>
    <figure role="img" aria-label="The line E, L, F, A can become LEAF.">
      <Example order={[0, 1, 2, 3]}/>
      <span class="arrow">"→"</span>
      <Example order={[1, 0, 3, 2]}/>
    </figure>
    <ul>
      <li>"The lighter leaves are the ones that can come next."</li>
      <li>
        "An ant that’s passed over must join your next word or drop its leaf. "
        "The places that it has already lost still count."
      </li>
      <li>
        "Longer words score more, and each word of an unbroken run raises the bonus, "
        "up to ×{scoring.top_multiplier}. Every run grows its own chamber in the garden."
      </li>
      <li>
        "If you’re stuck, drop the front ant’s leaf. Any dropped leaf breaks the run, "
        "and {drop_limit} of them end the parade."
      </li>
      <li>
        "Take back undoes your last word or drop, as if you’d never made it. Each try has "
        "{take_backs_per_try} take-backs, to use before the parade is over. A hint stays used."
      </li>
      <li>"The list has {dictionary.all.size.with_commas()} words, of three to eight letters."</li>
    </ul>
    <h3>"The daily parade"</h3>
    <ul>
      <li>
        "Each day has a parade that’s the same for everyone, and ends when its last ant has gone."
      </li>
      <li>
        "Its target is the most that can be scored with every leaf delivered and no coarse word. "
        "You may even beat it, by dropping a leaf, by stopping early or with a coarse word. "
        "A shared result shows any dropped leaves, and any ants that were left."
      </li>
      <li>"Your first try is your result, which you can share. Any later try is only practice."</li>
      <li>"Parades lists your days, and your numbered parades, which never run out."</li>
    </ul>
    <p class="keys">
      for (name, meaning) in keys key name { <span><kbd>{name}</kbd>" {meaning}"</span> }
    </p>
    <footer><button class="primary" on.click={on.close()}>"Back to the ants"</button></footer>
  </dialog.Dialog>
}

view Example(order: [Int]) {
  for place, ant in order key place {
    <span class="ant">
      <b>{wording.capital("elfa"[ant])}</b>
      if ant != place { <small>{wording.signed(ant - place)}</small> }
    </span>
  }
}
