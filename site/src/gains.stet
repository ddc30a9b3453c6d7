// What someone would gain from each room: their figure for it, less its rent.
import ../../src/houses { Share }

pub fn gain(own: Share, occupant: Share) -> Int { own.figures[occupant.room] - occupant.rent }

// The share whose room they'd gain most from, if that beats their own by more than a cent.
pub fn better_share(own: Share, shares: [Share]) -> Share? {
  shares
    .filter(other => gain(own, other) - gain(own, own) > 1)
    .max_by(other => (gain(own, other), 0 - other.room))
}
