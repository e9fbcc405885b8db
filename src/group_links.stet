// The links between groups, as a search notes them in memory.
import ./layout { GroupId }
import ./routes { Stake, holds }

// Members of `source` hold stakes in members of `target`.
pub data Link { source: GroupId, target: GroupId }

// The link that leads from `near` to `far`, going forward or else backward.
pub fn Link.between(near: GroupId, far: GroupId, is_forward: Bool) -> Link {
  if is_forward { Link { source: near, target: far } } else { Link { source: far, target: near } }
}

// Returns the near end and the far one.
pub fn Link.ends(self, is_forward: Bool) -> (GroupId, GroupId) {
  if is_forward { (@source, @target) } else { (@target, @source) }
}

pub spec fn leads_to(links: [Link], near: GroupId, far: GroupId, is_forward: Bool) -> Bool {
  if is_forward {
    links.has(Link { source: near, target: far })
  } else {
    links.has(Link { source: far, target: near })
  }
}

// What routes.stet proves of companies and stakes is true of any graph. This lets proofs use it for
// groups and links.
pub spec fn as_graph(links: [Link]) -> [Stake] {
  links.map(link => Stake { owner: link.source, company: link.target })
}

pub proof fn links_are_in_graph(links: [Link]) {
  claim every link in links { holds(as_graph(links), link.source, link.target) }
}
