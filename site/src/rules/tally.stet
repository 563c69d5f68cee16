// Adds up a survey: how many seats have each status, and what spoils the most of them.
import ./item { ItemId }
import ./scene { Source }
import ./survey { Finding }

pub table Status | label: Str {
  clear          | "Clear"
  restricted     | "Restricted"
  unusable       | "Unusable"
}

pub fn status_of(finding: Finding) -> Status {
  match finding.verdict {
    :clear => :clear
    :restricted(_) => :restricted
    :unusable(_) => :unusable
  }
}

pub data Counts { clear: Int, restricted: Int, unusable: Int }

pub fn Counts.total(self) -> Int { @clear + @restricted + @unusable }

pub fn Counts.of_status(self, status: Status) -> Int {
  match status {
    :clear => @clear
    :restricted => @restricted
    :unusable => @unusable
  }
}

pub fn count_seats(findings: [Finding]) -> Counts {
  claim result.clear + result.restricted + result.unusable == findings.size
  claim result.clear == findings.count(finding => finding.verdict is :clear)
  claim result.restricted == findings.count(finding => finding.verdict is :restricted(_))
  claim result.unusable == findings.count(finding => finding.verdict is :unusable(_))

  // The page reads the counts and labels the seats through these, so they have to agree too.
  claim result.total() == findings.size
  claim every status: Status {
    result.of_status(status) == findings.count(finding => status_of(finding) == status)
  }

  var counts = Counts { clear: 0, restricted: 0, unusable: 0 }
  for finding in findings {
    match finding.verdict {
      :clear => counts.clear += 1
      :restricted(_) => counts.restricted += 1
      :unusable(_) => counts.unusable += 1
    }
  }

  counts
}

// Something that the site manager could act on. All the spectators of one stand count as one.
pub type Culprit =
  | item(ItemId)
  | barriers(stand: ItemId)
  | heads(stand: ItemId)
  | net_posts
  | free_zone
  | site_edge
  | facing_away
  | no_way_out

pub fn culprit_of(source: Source) -> Culprit {
  match source {
    :item(id) => :item(id)
    :barrier(stand) => :barriers(stand)
    :net_post(_) => :net_posts
    :spectator(seat) => :heads(seat.stand)
  }
}

// What keeps this seat from being clear. A culprit may be listed more than once.
pub fn culprits_of(finding: Finding) -> List<Culprit> {
  claim if finding.verdict is :clear { result.is_empty() }
  claim if finding.verdict is :restricted(named) | :unusable(:walled_off(named)) {
    every culprit: Culprit {
      result.has(culprit) == named.any(it => culprit_of(it.by) == culprit)
    }
  }

  claim if finding.verdict is :unusable(:built_over(ids)) {
    every culprit: Culprit {
      result.has(culprit) == (culprit is :item(id) and ids.has(id))
    }
  }

  claim result.has(:no_way_out) == (finding.verdict == :unusable(:no_way_out))

  match finding.verdict {
    :clear => []
    :restricted(blockages) | :unusable(:walled_off(blockages)) =>
      blockages.map(blockage => culprit_of(blockage.by))
    :unusable(:built_over(ids)) => ids.map(id => Culprit.item(id))
    :unusable(:in_free_zone) => [:free_zone]
    :unusable(:off_site) => [:site_edge]
    :unusable(:facing_away) => [:facing_away]
    :unusable(:no_way_out) => [:no_way_out]
  }
}

// A culprit, the seats that it spoils, and how many of those nothing else spoils.
pub data Spoiler { culprit: Culprit, seats: Int, alone: Int }

// `blame` has the culprits of each seat. The worst comes first.
pub fn rank_spoilers(blame: [List<Culprit>]) -> List<Spoiler> {
  claim every spoiler in result {
    spoiler.seats == blame.count(named => named.has(spoiler.culprit))
  }

  claim every named in blame {
    every culprit in named { result.any(spoiler => spoiler.culprit == culprit) }
  }

  claim every spoiler in result {
    spoiler.alone
      == blame.count(named => not named.is_empty() and named.all(other => other == spoiler.culprit))
  }

  // Nothing is listed twice, and nothing is listed that spoils no seat.
  claim every later in 0..result.size {
    every earlier in 0..later { result[earlier].culprit != result[later].culprit }
  }

  claim every spoiler in result { spoiler.seats > 0 }
  claim every at in 1..result.size { result[at - 1].seats >= result[at].seats }

  var spoilers = List<Spoiler>()
  culprits = blame.flat_map(named => named)
  for at, culprit in culprits {
    invariant every done in culprits[..at] { spoilers.any(spoiler => spoiler.culprit == done) }

    if spoilers.any(spoiler => spoiler.culprit == culprit) { continue }
    seats = blame.count(named => named.has(culprit))
    alone = blame.count(named => not named.is_empty() and named.all(other => other == culprit))
    spoilers.push(Spoiler { culprit, seats, alone })
  }

  spoilers.sort_by(spoiler => -spoiler.seats)
  spoilers
}
