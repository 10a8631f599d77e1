import ./rules/game { Game, drop_limit }
import ./rules/scoring

pub view Scoreboard(shown: Game) {
  <dl class.five={shown.ants_left() is not none}>
    <div><dt>"Points"</dt><dd>{shown.score().with_commas()}</dd></div>
    <div>
      <dt>"Run bonus"</dt>
      <dd class.lit={shown.streak() > 0}>"×{scoring.multiplier(shown.streak())}"</dd>
    </div>
    <div><dt>"Delivered"</dt><dd>{shown.parade.delivered.with_commas()}</dd></div>
    <div>
      <dt>"Dropped"</dt>
      <dd class.low={shown.parade.dropped >= drop_limit - 2}>
        "{shown.parade.dropped}"
        if not shown.is_over() { <small>" of {drop_limit}"</small> }
      </dd>
    </div>
    if shown.ants_left() is some(left) { <div><dt>"Ants left"</dt><dd>"{left}"</dd></div> }
  </dl>
}
