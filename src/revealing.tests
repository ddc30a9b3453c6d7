// The reveal, as the server sees it.
import tasks
import server/scenarios { kill, start }
import ./household { Household, anns_figures, bos_figures, cys_figures }
import ./housemates
import ./main { play }

with scenarios

const expected: List<(Int, Int)> = [(1, 105_000), (2, 70_000), (0, 125_000)]

test "the last answer reveals the same result to everyone, and it outlasts a crash" {
  play(() => {
    home = Household.awaiting_cy()
    expect home.seen_by(home.ann).outcome is none
    home.cy.send(home.sealing(cys_figures))
    kill()
    start([])
    for person in [home.ann, home.bo, home.cy] { expect home.rooms_and_rents(person) == expected }
  })
}

test "nothing is revealed while a room has no housemate" {
  play(() => {
    home = Household.without_cy()
    home.ann.send(home.sealing(anns_figures))
    home.bo.send(home.sealing(bos_figures))
    expect home.seen_by(home.ann).outcome is none
  })
}

test "every change is refused after the reveal" {
  play(() => {
    home = Household.revealed()
    shown = home.seen_by(home.ann)
    expect not shown.may_manage and not home.seen_by(home.bo).may_leave
    changes = [
      home.sealing([3000, 0, 0]),
      home.confirming(),
      home.taking_back(home.bo),
      Server.housemates.leave(home.id),
      Server.housemates.remove(home.id, shown.housemates[1].id),
      Server.housemates.replace_link(home.id),
    ]
    for change in changes {
      for person in [home.ann, home.bo] {
        expect person.send(change) fails e and e.message.contains("have been revealed")
      }
    }
  })
}

test "everyone answers at once" {
  play(() => {
    home = Household.full()
    answers = [(home.ann, anns_figures), (home.bo, bos_figures), (home.cy, cys_figures)]
    seals = answers.map(answer => home.sealing(answer.1))
    simulate(only: [], () => {
      _ = tasks.map_index(3, i => answers[i].0.post_call(seals[i]))
    })

    expect home.rooms_and_rents(home.ann) == expected
  })
}

test "figures that are taken back as the last answer comes are either withdrawn or revealed" {
  play(() => {
    home = Household.awaiting_cy()
    racers = [(home.bo, home.taking_back(home.bo)), (home.cy, home.sealing(cys_figures))]
    simulate(only: [], () => {
      replies = tasks.map_index(2, i => racers[i].0.post_call(racers[i].1))
      shown = home.rooms_and_rents(home.ann)
      if replies[0].status() == 200 {
        expect shown.is_empty() and home.who_has_answered() == ["Ann", "Cy"]
      } else {
        expect replies[0].status() == 403 and shown == expected
      }
    })
  })
}

test "the last answer can be sent again if the server crashes or its disk fails" {
  play(() => {
    home = Household.awaiting_cy()
    same_call = home.cy.with_header("idempotency-key", "last-answer")
    last_answer = home.sealing(cys_figures)
    _ = simulate(() => same_call.post_call(last_answer))
    same_call.send(last_answer)
    expect home.rooms_and_rents(home.bo) == expected
  })
}
