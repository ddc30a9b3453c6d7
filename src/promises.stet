// A proof of the spec's promises from end to end: from the figures that people sealed, to the
// result that each of them is sent. Nothing calls it.
import server/backend { User }
import ./access
import ./houses { HouseView, Share }
import ./state { State }
import ./validity { is_valid }

pub fn sent_result_is_fair(db: State, user: User, id: Text) -> ProofOnly<Bool> fails nothing {
  proved require is_valid(db)
  claim result

  house = houses.one(user, db, id) catch _ { return proof_only(true) }
  sent = house.outcome else return proof_only(true)
  proof_only(
    has_one_own_share(user, sent.shares)
      and gives_out_each_room_once(house, sent.shares)
      and sent.shares.sum(share => share.rent) == house.details.terms.total.units
      and nobody_overpays(db, id, sent.shares)
      and (house.details.method != :no_envy or nobody_envies(sent.shares))
  )
}

// The page finds a person's own room and rent by `is_you`.
spec fn has_one_own_share(user: User, shares: [Share]) -> Bool {
  any own in 0..shares.size {
    shares[own].person.id == user.id
      and every position, share in shares { share.person.is_you == (position == own) }
  }
}

spec fn gives_out_each_room_once(house: HouseView, shares: [Share]) -> Bool {
  shares.size == house.details.terms.rooms.size and every position, share in shares {
    0 <= share.room < shares.size
      and every earlier in 0..position { shares[earlier].room != share.room }
  }
}

spec fn nobody_overpays(db: State, house_id: Str, shares: [Share]) -> Bool {
  every share in shares {
    access.own_figures(db, share.person.id, house_id) is some(sealed)
      and share.figures == sealed
      and sealed.get(share.room) is some(figure)
      and share.rent <= figure
  }
}

// `nobody_overpays` says that each share has the figures that its owner sealed.
spec fn nobody_envies(shares: [Share]) -> Bool {
  every own in shares {
    every other in shares {
      own.figures.get(own.room) is some(for_own)
        and own.figures.get(other.room) is some(for_other)
        and for_other - other.rent <= for_own - own.rent + 1
    }
  }
}
