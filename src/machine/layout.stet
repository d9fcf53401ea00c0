// Lays out the links that the packages still own.
part of machine

fn Machine.lay_out_links(edit self) {
  claim not @have_links_changed

  @links = links_of(@packages)
  var written = List<Link>()
  written.reserve(@links.size)
  for at, stake in @links {
    invariant written.size == at and every done in 0..at {
      @links[done].release.entries.get(@links[done].entry) is some(source)
        and written[done].path == source.path
    }

    entry = stake.source()
    written.push(Link { path: entry.path, target: entry.target })
  }

  spec before = @tree
  layout = lay_out(edit @tree, written)
  prove every at, link in written {
    every place: Place {
      sits_at(@links, at, @tree, layout, place) == (layout.spot(@tree, link.path) == place)
    }
  }

  prove is_layout_of(@links, @tree, layout)
  add_passers(edit @unplaced, @stakes, layout.differences(@layout))
  proof placements_are_kept(@packages, @unplaced, before, @layout, @tree, layout)
  @layout = layout
  @have_links_changed = false
}

fn links_of(packages: Map<Text, Package>) -> List<Stake> {
  proved require every name, package in packages { package.release.name == name }
  claim are_links_of(result, packages)

  var links = List<Stake>()
  for _, package in packages {
    spec earlier = links
    for at, entry in package.links {
      invariant every link in links { is_link_of(link, packages) }
      invariant every link in earlier { links.has(link) }
      invariant every done in package.links[..at] {
        package.lost.has(done) or links.has(Stake {
          release: package.release,
          arrival: package.arrival,
          entry: done,
          role: :link,
        })
      }

      if package.lost.has(entry) { continue }
      links.push(Stake { release: package.release, arrival: package.arrival, entry, role: :link })
    }
  }

  links
}

pub fn Machine.looping_links(self) -> List<Stake> {
  proved require @is_settled()
  claim every link: Stake { result.has(link) == @loops(link) }
  claim every link in result {
    @owns(link) and link.role == :link and link.source().kind == :link
  }

  @layout.loops.map(link => @links[link])
}

pub proof fn follows_the_installed_links(machine: Machine) {
  require machine.is_settled()

  // Paths go through no links but those that are installed and haven't been taken over, and each
  // of those sits where its own path leads.
  claim every place: Place {
    machine.layout.redirects.has(place)
      == (machine.follows(place) is some(link)
        and link.kind() == :link
        and machine.lands(link, place))
  }

  // Each installed link loops, or some link in its place is followed or loops.
  claim every link: Stake {
    if machine.owns(link) and link.kind() == :link and link.source().kind == :link {
      machine.loops(link) or any place: Place {
        machine.lands(link, place)
          and (machine.follows(place) is not none
            or any top: Stake { machine.loops(top) and machine.lands(top, place) })
      }
    }
  }

  prove every at, link in machine.links {
    link.kind() == :link and every place: Place {
      sits_at(machine.links, at, machine.tree, machine.layout, place) == machine.lands(link, place)
    }
  }
}
