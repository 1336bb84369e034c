// Which key each comment should be with after a change. Nothing here shares code with the edits, so
// an edited file can be checked against it.

import ./changes { Change }
import ./commentary { Comments }
import ./values { Name }

pub fn follow(edit comments: Comments, change: Change) {
  match change {
    :replace(name, rule) => {
      targets = rule.targets()
      if not targets.has(name) { hand_on(edit comments, name, targets[0]) }
    }
    :move(move) => {
      moving =
        comments.owned.filter_map((name, _) => if name.section == move.from { name } else { none })
      for name in moving { hand_on(edit comments, name, move.destination(name)) }
    }
    :remove(name, _) => if comments.owned.swap_remove(name) is some(left) {
      for own in left { comments.unowned.extend(own) }
    }
    :new_default(_) => {}
  }
}

fn hand_on(edit comments: Comments, from: Name, to: Name) {
  if comments.owned.swap_remove(from) is some(carried) {
    edit heirs = comments.owned.get_or_insert(to, [])
    heirs.grow_to(carried.size, [])
    for index, own in carried { heirs[index].extend(own) }
  }
}

// Whether each wanted comment is found with its own occurrence of its key, or with no key if it has
// none, the opening lines are still first, and the include lines are as they were.
pub fn are_kept(wanted: Comments, found: Comments) -> Bool {
  found.opening.first_items(wanted.opening.size) == wanted.opening
    and found.includes == wanted.includes
    and includes_all(found.unowned, wanted.unowned)
    and wanted.owned.all((name, own) => {
      found.owned.get(name) is some(there)
        and there.size == own.size
        and every index in 0..own.size { includes_all(there[index], own[index]) }
    })
}

// A comment that's wanted twice has to be found twice.
fn includes_all(found: [Text], wanted: [Text]) -> Bool {
  if found == wanted { return true }  // Most keys aren't touched, so this saves time.
  var spare = Map<Text, Int>()
  for comment in found { spare.increment(comment) }
  for comment in wanted { spare.get_or_insert(comment, 0) -= 1 }
  spare.all((_, count) => count >= 0)
}
