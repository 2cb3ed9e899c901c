// The panel that she's taking apart. None of this is saved.
import ./rules/bestiary { Kind }
import ./rules/layers { Layers }
import ./saving
import ./visit
import ./walking

pub var is_open = false
pub var layers = Layers()

tested claim @is_open or @layers.lifted.is_empty()

live panel = walking.explorer.panel()

// It's none unless the panel that she's at is finished.
pub live evidence = visit.evidence(@panel)

pub fn open() {
  claim never uses Storage

  @is_open = true

  // Head on, she wouldn't see anything go.
  if not walking.has_begun { walking.begin() }
}

pub fn close() {
  claim never uses Storage

  @is_open = false
  @layers = Layers()
}

task close_on_leaving {
  restart on @panel, saving.stay

  close()
}

// The list takes some of the wall's room, which could leave part of the panel out of view.
task face_the_panel {
  run while @is_open
  restart on walking.explorer.view_width

  walking.walk_to_panel(@panel)
}

pub fn lift(kind: Kind) {
  claim never uses Storage

  _ = @layers.lift(@evidence else return, kind)
}

pub fn put_one_back() {
  claim never uses Storage

  @layers.put_one_back()
}

pub fn is_lifted(animal: Int) -> Bool {
  visit.sheet_of(animal) is some(sheet) and @layers.has_lifted(sheet.panel, sheet.kind)
}
