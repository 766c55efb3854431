// Tells the player how the latest volley went.
import ./bench
import ./game
import ./navigation
import ./playback
import ./rules/course { Course }
import ./rules/lengths
import ./rules/replay { Replay }
import ./rules/ring { Ring }
import ./rules/verdict { Outcome, Stars, max_stars, outcome_of, ringed_towers, width_of }
import ./saves
import ./sharing { ShareButton }

pub view Report() {
  <div class="report" role="status">
    if playback.shot is some(shot) {
      if not playback.is_flying {
        <Summary shot={shot}/>
      } else {
        <p class="summary">"In the air…"</p>
      }
      for index, ring in shot.rings_at(playback.tick) key index {
        if ring.has_ended() {
          <RingReport number={index + 1} ring={ring} course={shot.course}/>
        }
      }
    } else {
      <p class="goal">
        "Settle a smoke ring over every spire in one volley, without touching the stone."
      </p>
    }
  </div>
}

view Summary(shot: Replay) {
  spires = shot.course.towers.size.with_noun("spire", "spires")

  <p class="summary">
    <b>"{ringed_towers(shot.final_rings()).size} of {spires} ringed"</b>
    " "
    if bench.is_editing { <StarRow stars={shot.stars()}/>" " }
    <small>{shot.leapfrogs().with_noun("leapfrog", "leapfrogs")}</small>
  </p>
}

view RingReport(number: Int, ring: Ring, course: Course) {
  (width, distance) = (lengths.to_a_tenth(width_of(ring.hoop)), lengths.to_a_tenth(ring.hoop.x))

  <p class="outcome ring-{number}">
    <b>{describe(outcome_of(ring, course))}</b>
    " "
    <small>"Ring {number}: {width} wide, at {distance}"</small>
  </p>
}

fn short_or_long(offset: F64) -> Text {
  if offset < 0.0 {
    "{lengths.to_a_tenth(-offset)} short"
  } else {
    "{lengths.to_a_tenth(offset)} long"
  }
}

fn describe(outcome: Outcome) -> Text {
  match outcome {
    :snug => "On the spire, and snug!"
    :loose(excess) => "On the spire, but {lengths.to_a_tenth(excess)} loose"
    :too_narrow => "Too narrow for the spire"
    :clipped(offset) => "Clipped the spire, {short_or_long(offset)}"
    :too_low => "Came in too low for the tower"
    :hit_tower => "Hit the side of a tower"
    :hit_rock => "Broke on a rock"
    :missed(offset) => "Came down {short_or_long(offset)}"
  }
}

pub view StarRow(stars: Stars) {
  <span class="stars" role="img" aria-label="{stars} of {max_stars} stars">
    for star in 1..=max_stars { <span class.earned={star <= stars}>"★"</span> }
  </span>
}

// This isn't a dialog, so that the player can go straight back to the dials for the third star.
pub view Victory(stars: Stars) {
  <section class="victory" aria-label={if game.level is none { "Course won" } else { "Level won" }}>
    <StarRow stars={stars}/>
    <div>
      if stars == max_stars {
        <h3>"A perfect fit!"</h3>
      } else {
        <h3>"Ringed!"</h3>
        <p>"A snugger fit earns the third star."</p>
      }
      if game.level is some(level) {
        if level.next() is none { <p>"That was the last level."</p> }
        if saves.progress.is_cured() { <p>"The hiccups are cured!"</p> }
      }
    </div>
    if game.level is some(level) and level.next() is some(next) {
      <button class="primary" on.click={navigation.open(:level(next))}>"Next level"</button>
    }
    if game.level is none { <ShareButton class="primary"/> }
  </section>
}
