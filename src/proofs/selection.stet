// Why a selection has just the pixels that it should.

part of selection

spec fn is_listed(places: [Place], spot: Spot) -> Bool {
  any place in places { place.has(spot.x, spot.y) }
}
