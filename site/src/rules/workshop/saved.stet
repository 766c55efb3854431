// How the workshop is written in the browser's storage.
part of workshop

// Each course is saved on a line of its own, with its own line breaks on both sides, and is read
// alone. So damage to one can't spread.
pub fn Workshop.to_saved(workshop: Workshop) -> Text {
  workshop.designs.map(design => "\n{json.encode(design)}\n").join("")
}

pub fn Workshop.from_saved(text: Str) -> Workshop? {
  var workshop = Workshop()
  for line in text.split('\n') {
    var design = json.try_decode<Design>(line) else continue

    // Two have the same id only if one is damaged, and there's no telling which.
    while workshop.find(design.id) is not none { design.id += "+" }
    workshop.designs.push(design)
  }

  workshop
}
