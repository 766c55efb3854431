// Allowances for courses that an older page saved. None of these is a rule of today's game.
part of workshop

// Older saves didn't count a ring that a wind brings to rest right on a spire's foot. So a best
// volley with such a ring may earn other stars than were saved, and that isn't damage.
fn Design.rescored_from_older_save(self) -> Record? {
  flown = Replay(@layout.course(), try @kept.best)
  is_on_a_foot = flown.final_rings()
    .any(ring => ring.stage is :scored(index) and ring.hoop.y == flown.course.towers[index].height)
  if is_on_a_foot { Record { ..@kept, stars: flown.stars() } } else { none }
}

// An older save can have a course that came by link with a blank name, which no link may have now.
fn Design.stand_in_for_older_name(self) -> Name? {
  if is_blank(@name) { "Unnamed course" } else { none }
}
