// The controls that join the desk while a course is being edited.
import icons { Icon }
import ./bench
import ./desk { Dial }
import ./navigation
import ./rules/draft { Draft, Piece, Spot }
import ./rules/layout { RockKind, meters, strongest_wind }
import ./rules/lengths
import ./rules/name { name_advice }

pub view Editor(draft: Draft) {
  <CoursePanel draft={draft}/>
  <PieceList draft={draft}/>
  <PiecePanel draft={draft}/>
}

view CoursePanel(draft: Draft) {
  wind = draft.layout.wind

  <section class="panel course" aria-label="Course">
    <input
      aria-label="Name"
      placeholder="Name"
      autocomplete="off"
      aria-invalid={draft.name() is none}
      aria-describedby="name-rule"
      value={draft.typed_name}
      on.input={bench.set_name(value)}
    />
    <p id="name-rule" role="status">
      if draft.name() is none { {name_advice} }
    </p>
    <Dial
      name="Wind"
      label="wind"
      shown={wind_text(wind)}
      setting={wind}
      low={-strongest_wind}
      high={strongest_wind}
      on.set={bench.set_wind(value)}
    />
  </section>
}

fn wind_text(wind: Int) -> Text {
  if wind == 0 { "none" } else if wind > 0 { "{wind} m/s away" } else { "{-wind} m/s toward" }
}

// A button that has just been disabled would lose the keyboard's focus.
fn show_chosen() { Window.focus("chosen-piece") }

view PieceList(draft: Draft) {
  <section class="panel pieces" aria-label="Pieces">
    <header><h3>"Pieces"</h3></header>
    <div>
      for piece in draft.pieces() key piece {
        <button class="small" aria-pressed={piece == draft.chosen} on.click={bench.choose(piece)}>
          {title_of(piece, draft)}
        </button>
      }
    </div>
    <div>
      <button
        class="ghost small"
        aria-label="Add a tower"
        disabled={not draft.can_add_tower()}
        on.click={
          bench.add_tower()
          show_chosen()
        }
      >
        <Icon name={icons.plus}/>"Tower"
      </button>
      for kind in RockKind.all {
        <button
          class="ghost small"
          aria-label="Add {if kind == :isle { "an" } else { "a" }} {kind.name}"
          disabled={not draft.can_add_rock()}
          on.click={
            bench.add_rock(kind)
            show_chosen()
          }
        >
          <Icon name={icons.plus}/>{kind_title(kind)}
        </button>
      }
    </div>
  </section>
}

table kind_title(kind: RockKind) -> Str {
  :crag => "Crag"
  :wall => "Wall"
  :isle => "Isle"
}

fn title_of(piece: Piece, draft: Draft) -> Text {
  match piece {
    :tower(index) => "Tower {index + 1}"
    :rock(index) => {
      kind = draft.layout.rocks[index].kind
      "{kind_title(kind)} {draft.layout.rocks[..index + 1].count(rock => rock.kind == kind)}"
    }
  }
}

view PiecePanel(draft: Draft) {
  title = title_of(draft.chosen, draft)
  label = title.lower_ascii()
  spot = draft.spot_of(draft.chosen)
  bounds = draft.chosen.bounds()
  height_name: Str = if draft.chosen is :tower(_) { "Height" } else { "Top" }

  <section class="panel piece" id="chosen-piece" tabindex="-1" aria-label="The chosen piece">
    <header>
      <h3>{title}</h3>
      <button
        class="ghost small"
        aria-label="Remove {label}"
        disabled={not draft.can_remove()}
        on.click={
          bench.remove_chosen()
          show_chosen()
        }
      >
        <Icon name={icons.x}/>"Remove"
      </button>
    </header>
    // A tower's dials and a rock's have different ranges.
    <div key={draft.chosen}>
      <Dial
        name="Distance"
        label="{label} distance"
        shown={lengths.exactly(meters(spot.distance))}
        setting={spot.distance}
        low={bounds.low.distance}
        high={bounds.high.distance}
        on.set={bench.move_to(Spot { ..spot, distance: value })}
      />
      <Dial
        name={height_name}
        label="{label} {height_name.lower_ascii()}"
        shown={lengths.exactly(meters(spot.height))}
        setting={spot.height}
        low={bounds.low.height}
        high={bounds.high.height}
        on.set={bench.move_to(Spot { ..spot, height: value })}
      />
      if draft.chosen is :tower(index) {
        <Dial
          name="Width"
          label="{label} width"
          shown={lengths.exactly(meters(draft.layout.towers[index].width))}
          setting={draft.layout.towers[index].width}
          low={layout.thinnest_tower}
          high={layout.widest_tower}
          on.set={bench.set_width(value)}
        />
      }
    </div>
  </section>
}

// These join the trigger's buttons.
pub view DoneOrCancel(draft: Draft) {
  <button class="primary" disabled={draft.name() is none} on.click={navigation.keep_draft()}>
    "Done"
  </button>
  <button on.click={navigation.discard_draft()}>"Cancel"</button>
}
