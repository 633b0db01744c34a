// The sealed lineups. No other module gets hold of an envelope, so none can compare one with a
// guess. They get its seal, which is public, or with a Reader what's inside.
part of state

// A lineup's owner is the person who sealed it.
data Envelope { sealed_at: Moment, lineup: Private<Lineup> }

// The outside of an envelope, which anyone may see.
pub data Seal { sealer_id: Text, sealed_at: Moment }

// What a crew sealed for a match. This is for claims, and code can't call it.
pub spec fn State.sealed_lineup(self, crew_id: Str, fixture_id: Str) -> Lineup? {
  sealed = (try @envelopes.row((crew_id, fixture_id))).lineup
  try sealed.read(private_rows.read_as(sealed.owner))
}

pub spec fn State.revealed_lineups(self, fixture_id: Str, fixture: Fixture) -> Sides<Lineup>? {
  Sides {
    home: try @sealed_lineup(fixture.crew_ids.home, fixture_id),
    away: try @sealed_lineup(fixture.crew_ids.away, fixture_id),
  }
}

pub fn State.seal(self, crew_id: Str, fixture_id: Str) -> Seal? {
  claim (result is none) == (@sealed_lineup(crew_id, fixture_id) is none)
  claim result?.sealer_id == @envelopes.row((crew_id, fixture_id))?.lineup.owner
  claim result?.sealed_at == @envelopes.row((crew_id, fixture_id))?.sealed_at

  envelope = try @envelopes.get((Text(crew_id), Text(fixture_id)))
  Seal { sealer_id: envelope.lineup.owner, sealed_at: envelope.sealed_at }
}

pub fn State.seal_on(self, fixture_id: Str, fixture: Fixture, side: Side) -> Seal? {
  @seal(fixture.crew_ids.on(side), fixture_id)
}

// A match has *begun* once either crew has sealed.
pub fn State.has_begun(self, fixture_id: Str, fixture: Fixture) -> Bool {
  Side.all.any(side => @seal_on(fixture_id, fixture, side) is not none)
}

// Revealing isn't a step that anyone takes. It's just what it means for both lineups to be sealed.
pub fn State.is_revealed(self, fixture_id: Str, fixture: Fixture) -> Bool {
  claim result
    == (@envelopes.row((fixture.crew_ids.home, fixture_id)) is not none
      and @envelopes.row((fixture.crew_ids.away, fixture_id)) is not none)

  @seal_on(fixture_id, fixture, :home) is not none
    and @seal_on(fixture_id, fixture, :away) is not none
}

// The matches that a crew has sealed a lineup for.
pub fn State.sealed_fixture_ids(self, crew_id: Str) -> List<Text> {
  claim every id: Text {
    result.has(id) == (@envelopes.row((crew_id, id)) is not none)
  }

  @envelopes.all().under(crew_id).keys().map(((_, fixture_id)) => fixture_id)
}

// Returns none unless the reader is for whoever sealed it. `access.lineup` decides who gets one.
pub fn State.open_envelope(self, crew_id: Str, fixture_id: Str, reader: Reader) -> Lineup? {
  envelope = try @envelopes.get((Text(crew_id), Text(fixture_id)))
  copy try envelope.lineup.read(reader)
}

pub fn State.add_envelope(edit self, crew_id: Str, fixture_id: Str, seal: Seal, lineup: Lineup) {
  envelope = Envelope { sealed_at: seal.sealed_at, lineup: Private(seal.sealer_id, lineup) }
  @envelopes.insert((Text(crew_id), Text(fixture_id)), envelope)
}
