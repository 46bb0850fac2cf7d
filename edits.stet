// Builds the map, and edits its pairings and retirements.

part of tenure

// If the map were built under `new`'s `require`, a user's release would have to prove that their
// `ticks_in` ends. So it's built here, and the rest is tested again for the type's `where`.
fn TenureMap.empty(rest: Time.Length) -> TenureMap<Label, Owner, Time>? {
  rest_ticks = Time.ticks_in(rest)
  if rest_ticks < 0 { return none }

  TenureMap {
    labels: Side.new(),
    owners: Side.new(),
    stocked: Set(),
    retired: Map(),
    rest,
    rest_ticks,
  }
}

// Every change to who has a label, and every new retirement, goes through these three. A user's
// release may have to prove the map's rules for their types, so each keeps the rules by itself, and
// does nothing if it would break one. A `proved require` would bring its callers into that proof.
// Those check first, and their claims show that nothing they ask for is left undone.

fn TenureMap.record(edit self, label: Label, owner: Owner, span: Span) {
  claim if (old self).has_room(Request { label, owner, first: span.first, last: span.last }) {
    every any_label: Label, any_owner: Owner, tick: Int {
      @pairs(any_label, any_owner, tick)
        == ((old self).pairs(any_label, any_owner, tick)
          or any_label == label and any_owner == owner and span.has(tick))
    }
  }

  if @is_retired(label, span.last) or not @owners.is_vacant(owner, span) { return }
  if @labels.add(label, owner, span, @rest_ticks) { _ = @owners.add(owner, label, span, rest: 0) }
}

fn TenureMap.erase(edit self, label: Label, owner: Owner, span: Span) {
  claim if (old self).labels.has_tail(label, owner, span) {
    every any_label: Label, any_owner: Owner, tick: Int {
      @pairs(any_label, any_owner, tick)
        == ((old self).pairs(any_label, any_owner, tick)
          and not (any_label == label and any_owner == owner and span.has(tick)))
    }
  }

  if @labels.remove_tail(label, owner, span) { _ = @owners.remove_tail(owner, label, span) }
}

fn TenureMap.record_retirement(edit self, label: Label, at: Time) {
  if @labels.is_vacant(label, Span { first: at.tick(), last: Int.max_value() }) {
    @retired[label] = at
  }
}
