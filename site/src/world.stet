// Everything that moves: the post, the people who use it, and the beads that stand for its parcels.
import random { Rng }
import shading { Vec2 }
import ./map/atlas { Atlas }
import ./map/drafting
import ./motion/flock { Flock }
import ./post/marks { Mark }
import ./post/message { Message }
import ./post/senders
import ./post/service { Service }
import ./post/spotlight { Spotlight }
import ./post/trip { Trip, TripId, chore_ticks, resend_ticks }
import ./rules/ids { TownId }

pub const ticks_per_second = 60
const warm_up_ticks = 12 * ticks_per_second
const delivery_ticks: F32 = 110

// After a change to the map, beads hurry to their places for this many sixtieths of a real second.
const catch_up_rounds = 48.0

// Whatever waits in a town is rewrapped at each chore, so it begins to follow within a second.
claim chore_ticks <= ticks_per_second

// A dropped piece is sent again after three seconds.
claim resend_ticks == 3 * ticks_per_second

// A message that has just been opened floats over its town, while `age` goes from 0 to 1.
pub data Delivery { trip: TripId, text: Text, at: Vec2, age: F32 = 0 }

// `edition` goes up whenever the map changes. `pressed` is the piece that Drop has chosen.
pub type World {
  pub readonly service: Service,
  pub readonly flock: Flock = Flock(),
  pub readonly deliveries: List<Delivery> = [],
  pub readonly edition: Int = 0,
  spotlight: Spotlight = Spotlight(),
  pressed: Mark? = none,
  rounds_left: F64 = 0.0,
  rng: Rng = random.new(1),
}

// The post has already been running for a while, so that the first picture isn't empty.
pub fn World.new(take atlas: Atlas, bustle: Int) -> World {
  var world = World { service: Service(atlas) }
  for _ in 0..warm_up_ticks { world.step(bustle) }

  // The spotlight chose its parcel when there was only one, so it chooses again.
  world.spotlight = Spotlight()
  world
}

pub fn World.start_over(edit self, take atlas: Atlas, bustle: Int) {
  self = World { ..World(atlas, bustle), edition: @edition + 1, rounds_left: catch_up_rounds }
}

pub fn World.redraw(edit self, take atlas: Atlas) {
  if atlas != @service.atlas { @rounds_left = catch_up_rounds }
  @service.redraw(atlas)
  @edition += 1

  // Pieces may have been called back, and their beads have to match even if time is paused.
  @flock.step(@service)
}

pub fn World.is_catching_up(self) -> Bool { @rounds_left > 0.0 }

// Call this as real time passes, whether or not the post is paused.
pub fn World.catch_up(edit self, seconds: F64) {
  before = @rounds_left.ceil().to_int_clamped()
  @rounds_left = max(@rounds_left - seconds * ticks_per_second, 0.0)
  for left in reverse @rounds_left.ceil().to_int_clamped()..before { @flock.hurry(@service, left) }
}

pub fn World.followed(self) -> read Trip? { @spotlight.trip(@service) }

// Where a press counts as being: at the middle of the town that it touches, or else where it is.
pub fn World.aim(self, point: Vec2) -> Vec2 {
  drafting.aim(@service.atlas, point, town => @flock.square_radius(town))
}

pub fn World.follow_bead_at(edit self, point: Vec2) {
  if @flock.body_near(point) is some(body) { @spotlight = Spotlight.on(body.trip) }
}

// Chooses the nearest bead in reach to be dropped, if that's on a road.
pub fn World.press_bead_at(edit self, point: Vec2) {
  @pressed = if @flock.body_near(point) is some(body) {
    @service.mark(body.trip, body.piece)
  } else {
    none
  }
}

// Drops the piece that was pressed and follows its parcel. Returns false if it hasn't been on its
// road all the while.
pub fn World.drop_pressed(edit self) -> Bool {
  mark = @pressed.take() else return false
  if not @service.drop_marked(mark) { return false }
  @spotlight = Spotlight.on(mark.trip)

  // The bead has to go even if time is paused.
  @flock.step(@service)
  true
}

// Takes back the latest drop if it can, and follows its parcel.
pub fn World.put_back(edit self) {
  id = @service.put_back() else return
  @spotlight = Spotlight.on(id)

  // The bead has to come back even if time is paused.
  @flock.step(@service)
}

pub fn World.send_and_follow(edit self, text: Message, from: TownId, to: TownId) {
  @spotlight = Spotlight.on(@service.send(text, from, to))
}

pub fn World.seconds(self) -> F32 { F32(@service.traffic.tick) / ticks_per_second }

pub fn World.step(edit self, bustle: Int) {
  senders.write_letters(edit @service, edit @rng, bustle)
  ended = @service.step()
  for trip in ended { @finish(trip) }
  @spotlight.step(@service, ended)
  @flock.step(@service)

  for edit delivery in @deliveries { delivery.age += 1 / delivery_ticks }
  @deliveries.retain(delivery => delivery.age < 1)
}

fn World.finish(edit self, trip: Trip) {
  @flock.forget(trip.id)
  if trip.events.last() is some(:delivered(town, letters)) {
    at = @service.atlas.towns[town].at

    // It takes the place of any message that it would overlap.
    @deliveries.retain(earlier => earlier.at != at or earlier.age > 0.3)
    @deliveries.push(Delivery { trip: trip.id, text: letters.utf8_lossy(), at })
  }
}
