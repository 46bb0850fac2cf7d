// Builds the map, makes every change to who has a label, and records every new retirement.
//
// Safeguard (test/release_with_claim.sh): each of these keeps the map's rules by itself, and
// declines if it would break one. Their callers check first, and are proved never to be declined.

part of tenure

// Only labels rest. An owner may take a new one as they give up the old.
const owner_rest = 0

// Returns an empty map, or none if the rest is negative, which the type's `where` doesn't allow.
fn TenureMap.checked_new(rest: Time.Length) -> TenureMap<Label, Owner, Time>? {
  rest_ticks = Time.ticks_in(rest)
  if rest_ticks < 0 { return none }

  TenureMap {
    labels: Side.new(),
    owners: Side.new(),
    stocked: Set(),
    retired: Map(),
    rest,
    rest_ticks,
  }
}

// Gives a label to an owner for a span, on both sides of the map.
fn TenureMap.record(edit self, label: Label, owner: Owner, span: Span) {
  claim if (old self).has_room(Request { label, owner, first: span.first, last: span.last }) {
    every any_label: Label, any_owner: Owner, tick: Int {
      @pairs(any_label, any_owner, tick)
        == ((old self).pairs(any_label, any_owner, tick)
          or any_label == label and any_owner == owner and span.has(tick))
    }
  }

  if @is_retired(label, span.last) or not @owners.is_vacant(owner, span) { return }
  if not @labels.add(label, owner, span, @rest_ticks) { return }

  // The owner is vacant and needs no rest, so this can't decline. If it could, the rule that both
  // directions agree wouldn't be proved.
  _ = @owners.add(owner, label, span, owner_rest)
}

// Takes a tail of a pairing away, on both sides of the map.
fn TenureMap.erase(edit self, label: Label, owner: Owner, span: Span) {
  claim if (old self).labels.has_tail(label, owner, span) {
    every any_label: Label, any_owner: Owner, tick: Int {
      @pairs(any_label, any_owner, tick)
        == ((old self).pairs(any_label, any_owner, tick)
          and not (any_label == label and any_owner == owner and span.has(tick)))
    }
  }

  if not @labels.remove_tail(label, owner, span) { return }

  // Both directions agreed, so the owner has the same tail, and this can't decline.
  _ = @owners.remove_tail(owner, label, span)
}

// Retires a label that nobody has from a time on.
fn TenureMap.record_retirement(edit self, label: Label, at: Time) {
  if @labels.is_vacant(label, Span { first: at.tick(), last: Int.max_value() }) {
    @retired[label] = at
  }
}
