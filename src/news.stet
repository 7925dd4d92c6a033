// Dated price reports, and the rule for keeping them. A caravan carries some News, and so does each
// town.
import server/store
import ./atlas { GoodId, TownId }
import ./calendar { Day }
import ./market { Quote }

// A market's prices once the caravans of that day had traded. So two reports of one market on one
// day are the same.
pub data Report { day: Day, quotes: Frozen<Map<GoodId, Quote>> }

// The newest report that has been heard of each town's market.
pub type News { pub readonly reports: Map<TownId, Report> = Map() }
  // No report is forgotten, and only a newer one replaces it.
  claim every method { keeps_up_with(self, old self) }

pub News is store.Row

pub spec fn keeps_up_with(now: News, was: News) -> Bool {
  every town, report in was.reports {
    now.reports.get(town) is some(kept) and (kept.day > report.day or identical(kept, report))
  }
}

pub spec fn News.has(self, town: TownId, report: Report) -> Bool {
  identical(@reports.get(town), some(report))
}

pub fn News.new() -> News { News {} }

pub fn News.hear(edit self, town: TownId, report: Report) {
  claim @reports.get(town) is some(kept) and kept.day >= report.day

  // Nothing is made up.
  claim every other, kept in @reports {
    (old self).has(other, kept) or (other == town and identical(kept, report))
  }

  if @reports.get(town) is some(known) and known.day >= report.day { return }
  @reports[town] = report
}

pub fn News.learn_from(edit self, teller: News) {
  // Nothing that the teller knows is missed.
  claim every town, told in teller.reports {
    @reports.get(town) is some(kept) and kept.day >= told.day
  }

  // Nothing is made up.
  claim every town, kept in @reports { (old self).has(town, kept) or teller.has(town, kept) }

  for town, report in teller.reports { @hear(town, report) }
}
