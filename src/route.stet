// Chooses the releases that a file has to go through.

import ./changes { Release, are_distinct }

pub type NoRoute =
  | no_start
  | disputed_start(stamped: Text, given: Text)
  | unknown(Text)
  | backward(start: Text, end: Text)

pub fn NoRoute.message(self) -> Text {
  match self {
    :no_start => "it doesn't say which release it's for, so give that with --from"
    :disputed_start(stamped, given) => "it says that it's for release {stamped}, not {given}"
    :unknown(name) => "the list of changes has no release {name}"
    :backward(start, end) => "it's for release {start}, and can't go back to {end}"
  }
}

// The file's own release, and the later ones that it needs.
pub data Route { start: Text, releases: List<Release> }

pub fn Route.end(self) -> Text {
  if @releases.last() is some(last) { last.name } else { @start }
}

// `stamped` is the release that the file names. With no `target`, the route ends at the latest.
pub fn choose(history: [Release], stamped: Text?, given: Text?, target: Text?) -> Route {
  // The route is the stretch of history right after the file's own release.
  claim if succeeds {
    any at in 0..history.size {
      history[at].name == result.start and result.releases.is_prefix_of(history[at + 1..])
    }
  }

  claim if succeeds and target is none { result.end() == history[history.size - 1].name }
  claim if succeeds and stamped is some(name) { result.start == name }
  claim if succeeds and given is some(name) { result.start == name }
  claim if succeeds and target is some(name) { result.end() == name }

  // No release that the file has been through is made again.
  claim if succeeds and are_distinct(history) {
    every at, release in history {
      if release.name == result.start {
        every past in history[..at + 1] { result.releases.all(next => next.name != past.name) }
      }
    }
  }

  // Going forward from a listed release is never refused.
  claim if are_distinct(history) and (given is none or stamped is none or given == stamped) {
    every last in 0..history.size {
      every first in 0..=last {
        if (stamped else given) == history[first].name
            and (target else history[history.size - 1].name) == history[last].name {
          succeeds and result.releases == history[first + 1..last + 1]
        }
      }
    }
  }

  start = stamped else given else fail NoRoute.no_start
  if given is some(other) and other != start { fail NoRoute.disputed_start(start, other) }

  first = position(history, start)
  last = if target is some(name) { position(history, name) } else { history.size - 1 }
  if last < first { fail NoRoute.backward(start, history[last].name) }
  Route { start, releases: history[first + 1..last + 1] }
}

fn position(history: [Release], name: Str) -> Int {
  history.find_where(release => release.name == name) else fail NoRoute.unknown(name)
}
