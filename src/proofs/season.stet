part of season

// The train's recorded total is what the entries leave in its vessels.
internal proof fn total_is_known(season: Season, entries: [Entry]) {
  claim if season.results_from(entries) {
    every kind: Kind {
      season.ledger.total.mass(kind)
        == train_after(entries).sum(name => mass_after(entries, name, kind))
    }
  }
}

// The entries leave nothing about a season open.
internal proof fn entries_settle_season(one: Season, other: Season, entries: [Entry]) {
  require one.results_from(entries), other.results_from(entries)

  claim one == other

  total_is_known(one, entries)
  total_is_known(other, entries)

  prove every name: Text {
    one.ledger.vessels.get(name) == other.ledger.vessels.get(name)
  }
}
