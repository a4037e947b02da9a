// Why judging a few moments, on just the member's own gear, is the same as judging them all.
part of overlap

spec fn has_all_places(places: [Place], network: Network) -> Bool {
  (every port in network.ports { places.has(port.place) })
    and every session in network.sessions { places.has(session.route_server) }
}

spec fn has_all_overlaps(overlaps: [Overlap], own: Work, others: [Work], places: [Place]) -> Bool {
  (every one in overlaps { one.window.meets(own.window) }) and every other in others {
    if other.window.meets(own.window) and any place in places { is_down(other.gear, place) } {
      any one in overlaps { one.window == other.window }
    }
  }
}

spec fn has_all_beginnings(moments: [Moment], own: Work, overlaps: [Overlap]) -> Bool {
  moments.has(own.window.starts_at)
    and (every moment in moments { is_during(own.window, moment) })
    and every one in overlaps {
      one.window.starts_at <= own.window.starts_at or moments.has(one.window.starts_at)
    }
}

spec fn is_named_at(own: Work, others: [Work], moment: Moment, piece: Piece) -> Bool {
  names(own.gear, piece)
    or any other in others { is_during(other.window, moment) and names(other.gear, piece) }
}

spec fn is_right(downtime: Downtime, own: Work, others: [Work]) -> Bool {
  every moment: Moment {
    if is_during(own.window, moment) {
      (any window in downtime.windows { is_during(window, moment) })
        == is_named_at(own, others, moment, downtime.piece)
    }
  }
}

spec fn has_all_downtimes(
  downtimes: [Downtime],
  own: Work,
  others: [Work],
  places: [Place],
) -> Bool {
  (every one in downtimes { is_right(one, own, others) }) and every place in places {
    (any one in downtimes { one.piece == :switch(place.switch_id) })
      and any one in downtimes { one.piece == :line_card(place.line_card_id) }
  }
}

spec fn names_just(gear: Gear, pieces: [Piece]) -> Bool {
  every id: Int {
    gear.switch_ids.has(id) == pieces.has(:switch(id))
      and gear.line_card_ids.has(id) == pieces.has(:line_card(id))
  }
}

spec fn are_pieces_at(
  pieces: [Piece],
  own: Work,
  others: [Work],
  moment: Moment,
  places: [Place],
) -> Bool {
  every place in places {
    (pieces.has(:switch(place.switch_id)) or pieces.has(:line_card(place.line_card_id)))
      == is_down_at(own, others, moment, place)
  }
}

spec fn is_gear_at(gear: Gear, own: Work, others: [Work], moment: Moment, places: [Place]) -> Bool {
  every place in places {
    is_down(gear, place) == is_down_at(own, others, moment, place)
  }
}

spec fn are_outages_at(
  outages: [Gear],
  moments: [Moment],
  own: Work,
  others: [Work],
  places: [Place],
) -> Bool {
  (every gear in outages {
    any moment in moments { is_gear_at(gear, own, others, moment, places) }
  })
    and every moment in moments {
      any gear in outages { is_gear_at(gear, own, others, moment, places) }
    }
}

spec fn covers(gear: Gear, own: Work, others: [Work], moment: Moment, places: [Place]) -> Bool {
  every place in places {
    if is_down_at(own, others, moment, place) { is_down(gear, place) }
  }
}

// Whether each outage really happens, and no moment is worse than all of them.
spec fn are_the_worst(outages: [Gear], own: Work, others: [Work], places: [Place]) -> Bool {
  (every gear in outages {
    any moment: Moment {
      is_during(own.window, moment) and is_gear_at(gear, own, others, moment, places)
    }
  })
    and every moment: Moment {
      if is_during(own.window, moment) {
        any gear in outages { covers(gear, own, others, moment, places) }
      }
    }
}

spec fn is_dark(gear: Gear, network: Network) -> Bool {
  (every port in network.ports { is_down(gear, port.place) })
    and every session in network.sessions { is_session_down(gear, network.ports, session) }
}

spec fn is_bundle_down(gear: Gear, ports: [Port], bundle_id: Int) -> Bool {
  has_link_down(gear, ports, bundle_id) and not has_link_up(gear, ports, bundle_id)
}

// The latest of `moments` that isn't after `limit`, or else `first`.
spec fn latest(moments: [Moment], first: Moment, limit: Moment) -> Moment {
  claim result == first or (moments.has(result) and first <= result <= limit)
  claim every moment in moments {
    if moment <= limit { moment <= result }
  }

  last = moments.last() else return first
  before = latest(moments[..moments.size - 1], first, limit)
  if before < last <= limit { last } else { before }
}

proof fn beginnings_are_the_worst(
  own: Work,
  others: [Work],
  overlaps: [Overlap],
  places: [Place],
  moments: [Moment],
  outages: [Gear],
) {
  require has_all_overlaps(overlaps, own, others, places)
  require has_all_beginnings(moments, own, overlaps)
  require are_outages_at(outages, moments, own, others, places)
  claim are_the_worst(outages, own, others, places)

  prove every moment: Moment {
    if is_during(own.window, moment) {
      any gear in outages { covers(gear, own, others, moment, places) }
    }
  } by {
    spec began = latest(moments, own.window.starts_at, moment)
    prove moments.has(began)
    prove every place in places {
      if is_down_at(own, others, moment, place) { is_down_at(own, others, began, place) }
    }

    prove any gear in outages { is_gear_at(gear, own, others, began, places) }
  }
}

proof fn worst_shows_all(
  outages: [Gear],
  own: Work,
  others: [Work],
  places: [Place],
  network: Network,
) {
  require are_the_worst(outages, own, others, places), has_all_places(places, network)
  claim (any gear in outages { is_dark(gear, network) }) == any moment: Moment {
    is_during(own.window, moment) and is_dark_at(own, others, moment, network)
  }

  claim every bundle in network.bundles {
    (any gear in outages { is_bundle_down(gear, network.ports, bundle.id) }) == any moment: Moment {
      is_during(own.window, moment)
        and is_bundle_down_at(own, others, moment, network.ports, bundle.id)
    }
  }
}
