part of season

// The train's recorded total is what the entries leave in its vessels.
internal proof fn total_is_known(season: Season, entries: [Entry]) {
  claim if season.results_from(entries) {
    every kind: Kind {
      season.ledger.total.mass(kind)
        == train_after(entries).sum(name => mass_after(entries, name, kind))
    }
  }
}

// The entries leave nothing about a season open.
internal proof fn entries_settle_season(one: Season, other: Season, entries: [Entry]) {
  require one.results_from(entries), other.results_from(entries)

  claim one == other

  total_is_known(one, entries)
  total_is_known(other, entries)
  prove one.limit_on(:scale) == other.limit_on(:scale)
    and one.limit_on(:silt) == other.limit_on(:silt)
    and one.limit_on(:biofilm) == other.limit_on(:biofilm)
    and one.limit_on(:combined) == other.limit_on(:combined)
  prove one.ledger.total.covers(other.ledger.total) and other.ledger.total.covers(one.ledger.total)
  prove every name: Text {
    one.ledger.held(name, :scale) == other.ledger.held(name, :scale)
      and one.ledger.held(name, :silt) == other.ledger.held(name, :silt)
      and one.ledger.held(name, :biofilm) == other.ledger.held(name, :biofilm)
  }

  prove every name: Text {
    one.ledger.vessels.get(name) == other.ledger.vessels.get(name)
  }
}
