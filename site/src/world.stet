// Everything that moves: the post, the people who use it, and the beads that stand for its parcels.
import random { Rng }
import ./map/atlas { Atlas }
import ./motion/flock { Flock }
import ./post/senders
import ./post/service { Service }

pub const ticks_per_second = 60

// `edition` goes up whenever the map changes.
pub type World {
  pub readonly service: Service,
  pub readonly flock: Flock = Flock(),
  pub readonly edition: Int = 0,
  rng: Rng,
}

pub fn World.new(take atlas: Atlas) -> World {
  World { service: Service(atlas), rng: random.new(1) }
}

pub fn World.seconds(self) -> F32 { F32(@service.traffic.tick) / ticks_per_second }

pub fn World.step(edit self, bustle: Int) {
  senders.write_letters(edit @service, edit @rng, bustle)
  for trip in @service.step() { @flock.forget(trip.id) }
  @flock.step(@service)
}
