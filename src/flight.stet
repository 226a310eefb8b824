// What the aircraft flies, and what a clearance changes about that.

pub type Level = Int where 0 <= it <= 999
pub type Heading = Int where 1 <= it <= 360
pub type Knots = Int where 0 <= it <= 999
pub type Course = heading(Heading) | direct(waypoint: Text)

pub data Flight { level: Level, course: Course, speed: Knots }

// What a clearance sets. It leaves an item alone if that's none.
pub data Changes { level: Level? = none, course: Course? = none, speed: Knots? = none }

pub type Item = level | course | speed

pub fn Changes.sets(self, item: Item) -> Bool {
  match item {
    :level => @level is not none
    :course => @course is not none
    :speed => @speed is not none
  }
}

// Both set one of the same items. This is for claims, and shares no code with what they check.
pub spec fn Changes.overlaps(self, other: Changes) -> Bool {
  (@level is not none and other.level is not none)
    or (@course is not none and other.course is not none)
    or (@speed is not none and other.speed is not none)
}

pub fn Changes.is_empty(self) -> Bool { self == Changes {} }

pub fn Flight.apply(edit self, changes: Changes) {
  if changes.level is some(level) { @level = level }
  if changes.course is some(course) { @course = course }
  if changes.speed is some(speed) { @speed = speed }
}
