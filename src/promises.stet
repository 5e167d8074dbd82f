// What a rider can rely on, from the grids all the way to what's said. Each function here returns
// whether its promise held, and is proved to return true. Nothing calls them.
import ./advice
import ./countdown { Timeline }
import ./geometry { Area, Point }
import ./radar { Outlook }
import ./town { Route }
import ./trip { Trip }

// Whether the newest grid measured all of the area.
fn is_seen(outlook: Outlook, area: Area) -> Bool { outlook.prediction.scan.covers(area) }

pub fn unseen_place_is_never_dry(outlook: Outlook, place: Point) -> Bool {
  claim result

  is_seen(outlook, place.area())
    or Timeline.at(outlook, place).countdown() is :rain_for(_) | :not_known
}

pub fn unseen_road_is_never_dry(outlook: Outlook, route: Route) -> Bool {
  claim result

  (now, later) = (Trip.plan(outlook, route, 0s), Trip.plan(outlook, route, advice.wait))
  trip.parts_of(route).all(part => is_seen(outlook, part.area()))
    or advice.compare(now, later) is not (:dry_either_way | :only_dry_now | :dry_later)
}
