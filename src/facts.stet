// All that a search reads from the database.
import time { Date }
import server/db { Tx }
import ./access { Member, Species }
import ./counts { Counts }
import ./life_list
import ./rates { LastSeen, NearbySite }
import ./recency { RecentDays, Timeline }
import ./search { Search }

// What's only read for a search with recent days.
pub data Recent { timelines: List<Timeline>, last_seen: List<LastSeen> }

// `counts` and any timelines have an item for each of `nearby`. `seen` is the member's list, and
// `catalog` has each species that's in the counts or was last seen in the recent days.
pub type Facts {
  pub readonly date: Date,
  pub readonly nearby: List<NearbySite>,
  pub readonly counts: List<Counts>,
  pub readonly recent: Recent?,
  pub readonly seen: Set<Int>,
  pub readonly catalog: Map<Int, Species>,
} where counts.size == nearby.size
  claim if @recent is some(recent) {
    recent.timelines.size == @counts.size
      and every at, site in recent.timelines { recency.has_same_counts(site, @counts[at]) }
  }

// Returns counts whose rates are each site's chances, or none if the search goes by plain rates.
pub fn Facts.weighed(self) -> List<Counts>? {
  claim match @recent {
    some(recent) => result is some(weighed)
      and weighed.size == recent.timelines.size
      and every at, site in recent.timelines {
        if site.outings >= 5 {
          recency.has_chances(site, weighed[at], @date)
        } else {
          weighed[at].outings < 5
        }
      }
    none => result is none
  }

  @recent.map(recent => recent.timelines.map(site => site.weighed(@date)))
}

pub fn gather(edit tx: Tx, member: Member, search: Search) -> Facts {
  // The planner gives a tie to the site that's listed first.
  claim if succeeds { rates.is_nearest_first(result.nearby) }

  date = search.date else time.date(Clock.now())
  nearby = rates.sites_near(edit tx, search.center(), search.radius_km)
  recent = search.recent_days.map(count => {
    days = RecentDays { count, last: date }
    Recent {
      timelines: rates.timelines(edit tx, member, nearby, days),
      last_seen: rates.last_seen(edit tx, member, nearby, days),
    }
  })

  counts = match recent {
    some(dated) => dated.timelines.map(site => site.counts())
    none => rates.count(edit tx, member, nearby, date)
  }

  seen = life_list.species_ids(edit tx, member)
  catalog = reported_species(edit tx, counts, recent?.last_seen else [])
  Facts { date, nearby, counts, recent, seen, catalog }
}

fn reported_species(edit tx: Tx, counts: [Counts], last_seen: [LastSeen]) -> Map<Int, Species> {
  var ids = Set.of(last_seen.map(last => last.species_id))
  for site in counts { ids.extend(site.tallies.map(tally => tally.species_id)) }
  found = tx.all<Species>("select * from {access.species()} where id = any({ids.keys()})")
  Map.of(found, species => (species.id.value, species))
}
