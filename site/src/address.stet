// The page's address, which may be a link to a cave.
import router
import widgets/toasts
import ./rules/journal { CaveNumber }
import ./rules/link { cave_of_link }

pub fn linked_cave() -> CaveNumber? { cave_of_link(try router.query("cave")) }

task report_bad_link {
  if router.query("cave") is not none and linked_cave() is none {
    toasts.show("That link doesn't lead to a cave.", kind: :warning, duration: 15s)
  }
}

// A link has to follow her, or a reload would take her back. A plain address stays plain, so that a
// bookmark of it finds her wherever she was last.
pub fn follow_to(cave: CaveNumber) {
  if router.query("cave") is not none { router.replace(router.with_current_query("?cave={cave}")) }
}
