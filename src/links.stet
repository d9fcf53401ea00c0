// Works out where a set of symbolic links lead.
import ./places { Place, Tree }

pub data Link { path: Str, target: Str }

// `link` is a position in the list that was laid out.
pub data Redirect { link: Int, destination: Place }

// `redirects` is keyed by where each link sits. The links in `loops` lead nowhere, so they have no
// redirect, and a path through one is taken as it's written.
pub data Layout { redirects: Map<Place, Redirect> = Map(), loops: List<Int> = [] }

// Returns where a directory's path leads. `visit` is given each place on the way, and for a link,
// both where it sits and where it leads.
pub fn Layout.enter(self, edit tree: Tree, directory: Str, visit: fn(Place)) -> Place {
  var at = tree.root()
  for name in directory.split('/') {
    at = tree.step(at, name)
    visit(at)
    if @redirects.get(at) is some(redirect) {
      at = redirect.destination
      visit(at)
    }
  }

  at
}

// Like `enter`, for the path of a file or a link. A link at the last name isn't followed, since
// that's what would be overwritten.
pub fn Layout.locate(self, edit tree: Tree, path: Str, visit: fn(Place)) -> Place {
  (directory, some(name)) = path.cut_last('/') else panic("paths are absolute")
  parent = @enter(edit tree, directory, visit)
  tree.step(parent, name)
}

// The places from which the two layouts send a path different ways.
pub fn Layout.differences(self, other: Layout) -> List<Place> {
  var changed = other.redirects.keys().filter(place => not @redirects.has(place))
  for place, redirect in @redirects {
    if other.redirects.get(place)?.destination != redirect.destination { changed.push(place) }
  }

  changed
}

// Nested links need a round each. These are for a cycle to show itself by repeating, which a
// contrived one could put off for ages.
const spare_rounds = 1000

// Where several links land in one place, the last of them is followed.
//
// A link's own path may go through other links. So each round places every link by the layout from
// the round before, until none moves. Links that keep moving each other count as loops, and the
// rest are laid out again without them.
pub fn lay_out(edit tree: Tree, links: [Link]) -> Layout {
  var active = List.filled_by(links.size, link => link), restless = List<Int>()
  var layout = Layout {}, rounds = List<List<Place>>()
  loop {
    spots = active.map(link => layout.locate(edit tree, links[link].path, _ => {}))
    if rounds.last() is some(previous) {
      if spots == previous { break }

      if rounds.has(spots) or rounds.size > active.size + spare_rounds {
        for at in reverse 0..active.size {
          if spots[at] != previous[at] { restless.push(active.remove(at)) }
        }

        layout = Layout {}
        rounds.clear()
        continue
      }
    }

    var link_at = Map<Place, Int>()
    for at, spot in spots { link_at[spot] = active[at] }
    layout = resolve(edit tree, links, link_at)
    rounds.push(spots)
  }

  layout.loops.extend(restless)
  layout
}

// A link is `entered` from when we begin to follow it, and stays so if it never leads anywhere.
type Progress = unvisited | entered | leads_to(Place)

// Follows each link once, however many others lead through it.
fn resolve(edit tree: Tree, links: [Link], link_at: Map<Place, Int>) -> Layout {
  var layout = Layout {}, progress = List.filled(links.size, Progress.unvisited)
  for spot, link in link_at {
    if follow(edit tree, links, link_at, edit progress, spot) is some(destination) {
      layout.redirects[spot] = Redirect { link, destination }
    } else {
      layout.loops.push(link)
    }
  }

  layout
}

// A link that's being followed, and the part of its target that's still to go.
type Frame { link: Int, rest: Str? }

// Returns none for a loop. It keeps its own stack, since the input decides how long a chain is.
fn follow(
  edit tree: Tree,
  links: [Link],
  link_at: Map<Place, Int>,
  edit progress: List<Progress>,
  start: Place,
) -> Place? {
  var at = start, stack = List<Frame>()
  loop {
    if link_at.get(at) is some(link) {
      match progress[link] {
        :entered => return none
        :leads_to(destination) => at = destination
        :unvisited => {
          progress[link] = :entered
          target = links[link].target
          stack.push(Frame { link, rest: target })
          directory = tree.parent(at) else panic("the root is never a link")
          at = if target.starts_with("/") { tree.root() } else { directory }
        }
      }
    }

    loop {
      frame = stack.pop() else return at
      if frame.rest is some(remaining) {
        (name, rest) = remaining.cut('/')
        stack.push(Frame { link: frame.link, rest })
        at = tree.step(at, name)
        break
      }

      progress[frame.link] = :leads_to(at)
    }
  }
}
