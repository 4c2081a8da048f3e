// Which stems are joined to which, by chains of contacts. This file knows nothing of geometry.

pub const stem_count = 170

pub type StemId = Int where 0 <= it < stem_count

// Two stems whose surfaces meet.
pub data Touch { a: StemId, b: StemId }

// How a stem is joined to the heart: it touches `via`, and is `hops` contacts away in all.
pub data Link { via: StemId, hops: Int }

pub spec fn are_touching(touches: [Touch], one: Int, other: Int) -> Bool {
  any touch in touches {
    (touch.a == one and touch.b == other) or (touch.a == other and touch.b == one)
  }
}

pub spec fn touches_another(touches: [Touch], stem: Int) -> Bool {
  any other: StemId { other != stem and are_touching(touches, stem, other) }
}

pub fn is_alone(touches: [Touch], stem: StemId) -> Bool {
  claim result == not touches_another(touches, stem)

  touches.all(touch => (touch.a == stem) == (touch.b == stem))
}

// Every link but the heart's is a real contact, with a stem that's nearer to the heart.
spec fn lead_to(links: [Link?], heart: Int, touches: [Touch]) -> Bool {
  every stem in 0..links.size {
    if links[stem] is some(link) {
      link.hops >= 0
        and (stem == heart
          or (are_touching(touches, stem, link.via)
            and link.via < links.size
            and links[link.via] is some(next)
            and next.hops < link.hops))
    }
  }
}

// The stems that a chain of contacts joins to one stem, which is called the heart.
pub type Group { pub readonly heart: StemId, pub readonly touches: List<Touch>, links: List<Link?> }
  claim @links.size == stem_count and @links[@heart] is not none
  claim lead_to(@links, @heart, @touches)
  // No stem is left out: whatever touches a member is a member.
  claim every touch in @touches { (@links[touch.a] is none) == (@links[touch.b] is none) }

pub fn Group.new(heart: StemId, take touches: List<Touch>) -> Group {
  claim terminates
  claim result.heart == heart and result.touches == touches

  var links = List<Link?>.filled(stem_count, none)
  links[heart] = Link { via: heart, hops: 0 }
  var hops = 1
  while touches.any(touch => (links[touch.a] is none) != (links[touch.b] is none)) {
    invariant links.size == stem_count
      and every link in links { link is not some(made) or made.hops < hops }
    decreases links.count(link => link is none)

    spec before = links
    for i, touch in touches {
      // Either this round has reached a new stem, or the contacts so far led to none.
      invariant links.count(link => link is none) < before.count(link => link is none)
        or (links == before
          and every done in touches[..i] { (links[done.a] is none) == (links[done.b] is none) })

      // Each round reaches one contact further, so every chain is as short as it can be.
      match (links[touch.a], links[touch.b]) {
        (some(near), none) if near.hops < hops => links[touch.b] = Link { via: touch.a, hops }
        (none, some(near)) if near.hops < hops => links[touch.a] = Link { via: touch.b, hops }
        else => continue
      }
    }

    hops += 1
  }

  Group { heart, touches, links }
}

pub fn Group.has(self, stem: StemId) -> Bool { @links[stem] is not none }

// The stems from this one to the heart, each touching the next. It's empty for an outsider.
pub fn Group.chain_from(self, stem: StemId) -> List<StemId> {
  claim terminates
  claim result.is_empty() == not @has(stem)
  claim if @has(stem) { result[0] == stem and result[result.size - 1] == @heart }
  claim every i in 1..result.size { are_touching(@touches, result[i - 1], result[i]) }

  if not @has(stem) { return [] }
  var chain: List<StemId> = [stem], last = stem
  while last != @heart {
    invariant @has(last) and chain.size > 0 and chain[0] == stem and chain[chain.size - 1] == last

    // Each link that is followed adds one real contact to the chain.
    invariant every i in 1..chain.size { are_touching(@touches, chain[i - 1], chain[i]) }
    decreases @links[last]?.hops else 0

    link = @links[last] else panic("a member's link leads to another member")
    last = link.via
    chain.push(last)
  }

  chain
}

// Groups don't overlap: two that share a stem have all the same members.
pub proof fn groups_agree(one: Group, other: Group, shared: StemId) {
  require one.touches == other.touches and one.has(shared) and other.has(shared)

  claim every stem: StemId { one.has(stem) == other.has(stem) }

  goes_with_heart(one, other, shared)
  goes_with_heart(other, one, shared)
  prove every stem: StemId {
    if one.has(stem) { other.has(stem) }
  } by {
    goes_with_heart(one, other, stem)
  }

  prove every stem: StemId {
    if other.has(stem) { one.has(stem) }
  } by {
    goes_with_heart(other, one, stem)
  }
}

// In a group of two or more, no stem is alone.
pub proof fn members_touch(group: Group, stem: StemId, other: StemId) {
  require group.has(stem) and group.has(other) and stem != other

  claim touches_another(group.touches, stem)
  decreases group.links[other]?.hops else 0

  if stem == group.heart and group.links[other] is some(link) and link.via != stem {
    members_touch(group, stem, link.via)
  }
}

// No contact leads out of `other`, so a chain of them is all inside it or all outside.
proof fn goes_with_heart(one: Group, other: Group, stem: StemId) {
  require one.touches == other.touches and one.has(stem)

  claim other.has(stem) == other.has(one.heart)
  decreases one.links[stem]?.hops else 0

  if stem != one.heart and one.links[stem] is some(link) { goes_with_heart(one, other, link.via) }
}
