// The workshop's list of courses.
import icons { Icon }
import widgets/dialog
import ./game
import ./navigation
import ./report { StarRow }
import ./rules/workshop { Design }
import ./saves

action ask_to_delete(id: Text, name: Text) {
  skip if running

  detail = "Its stars and best volley go with it."
  if await dialog.confirm(
    "Delete “{name}”?",
    detail: detail,
    accept: "Delete",
    is_destructive: true,
  ) {
    saves.delete_course(id)
  }
}

pub view CourseList(on.close) {
  <dialog.Dialog class="parchment courses" aria-label="Your courses" on.close={on.close()}>
    <header>
      <h2 tabindex="-1" autofocus>"Workshop"</h2>
      <button class="ghost icon" aria-label="Close" on.click={on.close()}>
        <Icon name={icons.x}/>
      </button>
    </header>
    <div class="row">
      <button class="primary" on.click={if navigation.new_course() { on.close() }}>
        <Icon name={icons.plus}/>"New course"
      </button>
      <button on.click={if navigation.copy_course() { on.close() }}>
        <Icon name={icons.copy_plus}/><span>"Copy “"<bdi>{game.venue.name}</bdi>"”"</span>
      </button>
    </div>
    // The tabindex keeps the focus here when a course is deleted.
    <div tabindex="-1">
      if saves.workshop.designs.is_empty() {
        <p>"You have no courses yet. Make one, win it, and dare a friend."</p>
      } else {
        <ul>
          for design in saves.workshop.designs key design.id {
            <CourseRow design={design} on.leave={on.close()}/>
          }
        </ul>
      }
    </div>
  </dialog.Dialog>
}

view CourseRow(design: Design, on.leave) {
  <li aria-current={game.place == :course(design.id)}>
    <b><bdi>{design.name}</bdi></b>
    <StarRow stars={design.record().stars}/>
    <div>
      <button
        class="small"
        aria-label="Play {design.name}"
        on.click={
          navigation.open(:course(design.id))
          on.leave()
        }
      >
        "Play"
      </button>
      <button
        class="ghost small"
        aria-label="Edit {design.name}"
        on.click={
          navigation.edit_course(design.id)
          on.leave()
        }
      >
        "Edit"
      </button>
      <button
        class="ghost small"
        aria-label="Delete {design.name}"
        on.click={ask_to_delete(design.id, design.name)}
      >
        "Delete"
      </button>
    </div>
  </li>
}
