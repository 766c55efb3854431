// The Dragon's Smoke Rings, a ring toss that's played with leapfrogging vortex rings.
import icons { Icon }
import widgets/dialog
import widgets/shortcuts
import widgets/toasts
import widgets/tooltips
import ./art/scene
import ./art/stonework
import ./bench
import ./course_list { CourseList }
import ./desk { Desk }
import ./dials
import ./game
import ./help { Help, Shortcut, commands }
import ./navigation
import ./playback
import ./report { Report, StarRow, Victory }
import ./rules/levels { Level, advice_for, follows_hint }
import ./saves
import ./sharing { ShareButton, ShareDialog }
import ./sky { Sky }
import ./sounds { BrowserSpeaker, Speaker }

with Speaker = BrowserSpeaker {}

// Nothing is saved but a try, a course, the open level or course, and the sound setting.
claim never uses Storage.set except [
  saves.save_try,
  saves.save_course,
  saves.save_dare,
  saves.delete_course,
  saves.save_place,
  sounds.toggle,
]

// Only Done saves what's in the editor.
claim never uses saves.save_course except [navigation.keep_draft]

claim before saves.delete_course(_) { dialog.confirm returned true }

// The only stone in the picture is the course's, so there's none that a ring can pass through.
claim never uses stonework.draw_stone except [scene.draw_course]

var shows_help = false
var shows_courses = false
var keyboard = shortcuts.Listener()

fn obey(shortcut: Shortcut) {
  match shortcut {
    :hiccup => playback.launch()
    :skip_flight => playback.skip_to_end()
    :slow_motion => playback.toggle_slow_motion()
    :help => @shows_help = true
  }
}

view Page() {
  <main
    class="game dark"
    class.editing={bench.is_editing}
    on.keydown={
      if @keyboard.press(event, commands) is some(shortcut) and not event.repeat { obey(shortcut) }
    }
  >
    <header class="top">
      <Heading/>
      if not bench.is_editing { <LevelPicker/> }
      <Tools/>
    </header>
    <div class="theater">
      <div class="stage">
        <Sky/>
        if playback.victory is some(stars) { <Victory stars={stars}/> }
      </div>
      <Report/>
    </div>
    <Desk/>
    if @shows_help { <Help on.close={@shows_help = false}/> }
    if @shows_courses { <CourseList on.close={@shows_courses = false}/> }
    <ShareDialog/>
    <dialog.ConfirmDialog/>
    <toasts.ToastList/>
    <tooltips.Tooltips/>
  </main>
}

view LevelPicker() {
  <nav class="levels" aria-label="Levels">
    for level in Level.all {
      <button
        class="plain"
        aria-label="Level {level.number()}"
        aria-current={game.level == level}
        aria-describedby="stars-{level.number()}"
        data-tip={level.title}
        on.click={navigation.open(:level(level))}
      >
        "{level.number()}"
        <span id="stars-{level.number()}">
          <StarRow stars={saves.progress.record_of(level).stars}/>
        </span>
      </button>
    }
    <button
      class="plain workshop"
      aria-current={game.level is none}
      on.click={@shows_courses = true}
    >
      <Icon name={icons.hammer}/>"Workshop"
    </button>
  </nav>
}

view Heading() {
  <hgroup aria-live="polite">
    <h1>"The Dragon's Smoke Rings"</h1>
    <h2>
      if bench.is_editing {
        "Editing a course"
      } else {
        if game.level is some(level) { "{level.number()}. " }
        <bdi>{game.venue.name}</bdi>
      }
    </h2>
    if game.level is none and not bench.is_editing {
      <p class="standing"><StarRow stars={game.venue.record.stars}/><ShareButton class="small"/></p>
    }
    if bench.is_editing {
      <p>"Drag a piece, or use its dials. Drag the empty sky to aim."</p>
    } else if follows_hint(game.on_show.hint, dials.volley) and playback.victory is none {
      <p class="hint">
        "Now find the strength for puff {dials.volley.puffs.size}. The other dials are right."
      </p>
    } else if game.level is some(level) {
      <p>{advice_for(level)}</p>
    } else {
      <p>"Ring every spire, and you can dare a friend to do the same."</p>
    }
  </hgroup>
}

view Tools() {
  <div class="tools">
    <button
      class="ghost icon"
      aria-label="Sound"
      aria-pressed={sounds.is_on}
      on.click={sounds.toggle()}
    >
      <Icon name={if sounds.is_on { icons.volume_2 } else { icons.volume_x }}/>
    </button>
    <button class="ghost icon" aria-label="Help" on.click={@shows_help = true}>
      <Icon name={icons.circle_question_mark}/>
    </button>
  </div>
}
