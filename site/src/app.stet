// The Dragon's Smoke Rings, a ring toss that's played with leapfrogging vortex rings.
import icons { Icon }
import ./desk { Desk }
import ./game
import ./report { Report, StarRow, Victory }
import ./rules/levels { Level, advice_for, follows_hint }
import ./sky { Sky }
import ./sounds

view Page() {
  <main class="game dark">
    <header class="top">
      <hgroup aria-live="polite">
        <h1>"The Dragon's Smoke Rings"</h1>
        <h2>"{game.level.number()}. {game.level.title}"</h2>
        if follows_hint(game.level, game.volley) and game.victory is none {
          <p class="hint">
            "Now find the strength for puff {game.volley.puffs.size}. The other dials are right."
          </p>
        } else {
          <p>{advice_for(game.level)}</p>
        }
      </hgroup>
      <LevelPicker/>
      <div class="tools">
        <button
          class="ghost icon"
          aria-label="Sound"
          aria-pressed={sounds.is_on}
          on.click={sounds.toggle()}
        >
          <Icon name={if sounds.is_on { icons.volume_2 } else { icons.volume_x }}/>
        </button>
      </div>
    </header>
    <div class="stage">
      <Sky/>
      if game.victory is some(stars) { <Victory stars={stars}/> }
    </div>
    <Report/>
    <Desk/>
  </main>
}

view LevelPicker() {
  <nav class="levels" aria-label="Levels">
    for level in Level.all {
      <button
        class="plain"
        aria-label="Level {level.number()}"
        aria-current={level == game.level}
        aria-describedby="stars-{level.number()}"
        title={level.title}
        on.click={game.open_level(level)}
      >
        "{level.number()}"
        <span id="stars-{level.number()}">
          <StarRow stars={game.progress.record_of(level).stars}/>
        </span>
      </button>
    }
  </nav>
}
