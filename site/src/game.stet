// The level or course that's open, and what's on show.
import ./bench
import ./rules/attempt { Place }
import ./rules/fit { fits_of }
import ./rules/levels { Level }
import ./rules/venue { Venue, venue_at }
import ./saves

// The saved place is read only as the page opens, so that two tabs can be on different levels.
pub var chosen = saves.last_place()

// This leaves the dials and the volley on show to its caller, in navigation.stet.
pub fn choose(next: Place) { @chosen = next }

// What's open is what was chosen, unless that's a course that has gone.
pub live venue = venue_at(@chosen, saves.progress, saves.workshop)
pub live place = @venue.place
pub live level: Level? = if @place is :level(level) { level } else { none }
pub live tries = @venue.record.tries

// A course that's being edited is shown in place of the open one, which stays as it was left.
pub live on_show: Venue = bench.draft?.venue() else @venue

// The course and its fits are slow to work out, so they follow the layout alone.
live layout = @on_show.layout
pub live course = @layout.course()
pub live fits = fits_of(@course)
