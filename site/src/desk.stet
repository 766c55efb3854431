// The controls below the picture.
import icons { Icon }
import ./bench
import ./dials
import ./editor { DoneOrCancel, Editor }
import ./game
import ./playback
import ./rules/lengths
import ./rules/progress { tries_for_full_foresight }
import ./rules/volley { Puff }
import ./slider { Slider }

pub view Desk() {
  // The tabindex keeps the focus here when a puff's button is removed.
  <div class="desk" tabindex="-1">
    if bench.draft is some(draft) { <Editor draft={draft}/> }
    <section class="panel aim" aria-label="Aim">
      <header>
        <h3>"Aim"</h3>
        <button
          class="ghost small"
          data-tip="Sets the dials to your best volley"
          disabled={game.on_show.best is none}
          on.click={dials.take_best()}
        >
          <Icon name={icons.trophy}/>
          "Best"
        </button>
        <button
          class="ghost small"
          data-tip="Sets every dial but one"
          disabled={game.on_show.hint is none}
          on.click={dials.take_hint()}
        >
          <Icon name={icons.lightbulb}/>
          "Hint"
        </button>
      </header>
      <Dial
        name="Direction"
        label="direction"
        shown="{dials.volley.direction}°"
        setting={dials.volley.direction}
        low={volley.lowest_direction}
        high={volley.highest_direction}
        on.set={dials.set_direction(value)}
      />
      <Foresight/>
    </section>
    for index in 0..volley.max_puffs {
      if dials.volley.puffs.get(index) is some(puff) {
        <PuffPanel index={index} puff={puff}/>
      } else if index == dials.volley.puffs.size {
        <button class="plain vacancy" on.click={dials.add_puff()}>
          <Icon name={icons.plus}/>"Add a puff"
        </button>
      } else {
        <div class="vacancy"></div>
      }
    }
    <Trigger/>
  </div>
}

view Foresight() {
  live tries_left = tries_for_full_foresight - Int(game.tries)

  <p class="foresight">
    if bench.is_editing {
      "The whole flight shows while you edit."
    } else if @tries_left > 0 {
      "After {@tries_left.with_noun("more volley", "more volleys")}, the dragon will foresee the whole flight."
    } else {
      "The dragon now foresees where each ring will land."
    }
  </p>
}

view Trigger() {
  <div class="trigger">
    // A button that was really disabled would lose the keyboard's focus at every volley.
    <button class="plain hiccup" aria-disabled={playback.is_flying} on.click={playback.launch()}>
      "Hiccup!"
    </button>
    <button aria-pressed={playback.is_slow} on.click={playback.toggle_slow_motion()}>
      <Icon name={icons.snail}/>"Slow"
    </button>
    <button disabled={not playback.is_flying} on.click={playback.skip_to_end()}>
      <Icon name={icons.skip_forward}/>"Skip"
    </button>
    if bench.draft is some(draft) { <DoneOrCancel draft={draft}/> }
  </div>
}

view PuffPanel(index: Int, puff: Puff) {
  number = index + 1

  <section class="panel ring-{number}" aria-label="Puff {number}">
    <header>
      <h3><span class="swatch"></span>"Puff {number}"</h3>
      if dials.volley.puffs.size > 1 {
        <button
          class="ghost icon"
          aria-label="Remove puff {number}"
          on.click={dials.remove_puff(index)}
        >
          <Icon name={icons.x}/>
        </button>
      }
    </header>
    <Dial
      name="Size"
      label="puff {number} size"
      shown={lengths.to_a_tenth(puff.radius() * 2.0)}
      setting={puff.size}
      low={volley.smallest_size}
      high={volley.largest_size}
      on.set={dials.set_size(index, value)}
    />
    <Dial
      name="Strength"
      label="puff {number} strength"
      shown="{puff.strength}"
      setting={puff.strength}
      low={volley.weakest}
      high={volley.strongest}
      on.set={dials.set_strength(index, value)}
    />
  </section>
}

// A slider, with a button at each end for the single steps that are hard to drag.
pub view Dial(name: Str, label: Str, shown: Str, setting: Int, low: Int, high: Int, on.set: Int) {
  <div class="dial">
    <p>{name}" "<b>{shown}</b></p>
    <button
      class="ghost icon"
      tabindex="-1"
      aria-label="Lower {label}"
      on.click={on.set(max(setting - 1, low))}
    >
      <Icon name={icons.minus}/>
    </button>
    <Slider
      aria-label={label}
      aria-valuetext={shown}
      min={low}
      max={high}
      setting={setting}
      on.set={on.set(value)}
    />
    <button
      class="ghost icon"
      tabindex="-1"
      aria-label="Raise {label}"
      on.click={on.set(min(setting + 1, high))}
    >
      <Icon name={icons.plus}/>
    </button>
  </div>
}
