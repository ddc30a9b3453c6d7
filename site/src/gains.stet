// What someone would gain from each room: their figure for it, less its rent.
import ../../src/houses { Share }

pub fn gain(own: Share, occupant: Share) -> Int { own.figures[occupant.room] - occupant.rent }

// The share whose room they'd gain most from, if that beats their own by more than a cent.
pub fn better_share(own: Share, shares: [Share]) -> Share? {
  shares
    .filter(other => gain(own, other) - gain(own, own) > 1)
    .max_by(other => (gain(own, other), 0 - other.room))
}

// The room that they'd prefer with a cent less of sweetener. That's before the equal parts come
// off, when what they gain from their own room is just their sweetener.
pub fn tempting_room(own: Share, shares: [Share]) -> Int? {
  if own.sweetener == 0 { return none }
  as_good = shares.filter(other => {
    sweetened_rent = other.figures[other.room] - other.sweetener
    other.room != own.room and own.figures[other.room] - sweetened_rent == own.sweetener
  })

  as_good.map(other => other.room).min()
}
