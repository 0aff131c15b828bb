// The terms and lemmas for the proof of the routing.
part of buckets

// The units in `1..units` are routed to the buckets that have them, and both are in order.
spec fn agree(buckets: [Bucket], routes: [Route], units: Int) -> Bool {
  1 <= units <= routes.size
    and (every bucket in buckets {
      1 <= bucket.from < bucket.to <= units
        and (not bucket.is_shared or bucket.to == bucket.from + 1 <= codes.first_lead)
    })
    and (every unit in 1..units {
      routes[unit].count >= 1 and routes[unit].first + routes[unit].count <= buckets.size
    })
    and (every unit in 1..units {
      every number, bucket in buckets {
        (routes[unit].first <= number) == (unit < bucket.to)
          and (number < routes[unit].first + routes[unit].count) == (bucket.from <= unit)
          and (not bucket.from <= unit < bucket.to or bucket.is_shared == (routes[unit].count > 1))
      }
    })
}

spec fn are_routed(buckets: [Bucket], routes: [Route], units: Int) -> Bool {
  units < routes.size == unit_count
    and agree(buckets, routes, units)
    and every unit, route in routes {
      1 <= unit < units or (route.first == buckets.size and route.count == 1)
    }
}

spec fn are_shares(shares: [u16]) -> Bool {
  shares.size == unit_count and shares[unit_count - 1] == 65_535 and every higher in 0..unit_count {
    every lower in 0..higher { shares[lower] <= shares[higher] }
  }
}
