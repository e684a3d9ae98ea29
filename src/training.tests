import calls { Seen }
import tasks
import server/scenarios { TestClient, checkpoint, kill, start }
import ./account { joined }
import ./coaching
import ./crew { new_coach, new_move, new_park, ticked_by }
import ./guide { details_of }
import ./main { play }
import ./today

with scenarios

test "each member has her own ticks, which last through a crash" {
  play(() => {
    (coach, olha) = (new_coach(), joined("olha"))
    (dip, hang, row) = (new_move(coach, "Dip"), new_move(coach, "Hang"), new_move(coach, "Row"))
    olha.send(Server.training.tick_all([hang, row]))
    olha.send(Server.training.set_ticked(row, false))
    olha.send(Server.training.set_favorite(dip, true))
    coach.send(Server.training.set_ticked(dip, true))
    kill()
    start([])
    expect ticked_by(olha) == ["Hang"] and ticked_by(coach) == ["Dip"]
  })
}

test "ticks from two of her devices at once are both kept" {
  play(() => {
    (coach, olha) = (new_coach(), joined("olha"))
    ids = [new_move(coach, "Dip"), new_move(coach, "Hang")]
    simulate(only: [], () => {
      _ = tasks.map_index(2, i => olha.post_call(Server.training.set_ticked(ids[i], true)))
    })

    expect ticked_by(olha) == ["Dip", "Hang"]
  })
}

test "a removed move leaves her ticks, and can't be ticked from a screen that's behind" {
  play(() => {
    (coach, olha) = (new_coach(), joined("olha"))
    (dip, hang) = (new_move(coach, "Dip"), new_move(coach, "Hang"))
    olha.send(Server.training.set_ticked(dip, true))
    coach.send(Server.coaching.remove_move(dip, Seen.of(details_of("Dip"))))

    late_call = each(
      Server.training.set_ticked(dip, true),
      Server.training.set_favorite(dip, true),
      Server.training.tick_all([hang, dip]),
    )
    expect olha.send(late_call) fails e and e.message == "That move is no longer in the guide."
    expect ticked_by(olha).is_empty()
  })
}

// The log shows a parameter that's called `id`, so merely renaming one would give her away.
test "what she ticks, stars and chooses reaches no log, metric or mail" {
  play(() => {
    (coach, olha) = (new_coach(), joined("olha"))
    (hang, obolon) = (new_move(coach, "Hang"), new_park(coach, "Obolon", []))
    since = checkpoint()
    olha.send(Server.training.set_ticked(hang, true))
    olha.send(Server.training.tick_all([hang]))
    olha.send(Server.training.set_favorite(hang, true))
    olha.send(Server.training.choose_park(obolon))
    _ = olha.send(Server.today.plan())
    for secret in [hang, obolon, "Hang", "Obolon"] {
      expect since.places_reached(secret).is_empty()
    }

    // This shows that the test can see the log.
    coach.send(Server.coaching.remove_move(hang, Seen.of(details_of("Hang"))))
    expect since.places_reached(hang) == [:log]
  })
}
