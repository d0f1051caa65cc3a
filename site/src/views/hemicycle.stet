// The chamber seen from above, with a dot for each seat.
import ../seating { Seat, outer_radius }
import ../session
import ../spotlight

pub view Hemicycle() {
  live plan = seating.plan(session.current)

  <figure class="hemicycle" class.has-spotlight={not spotlight.blocs.is_empty()}>
    <svg
      viewBox="{-outer_radius} {-outer_radius} {outer_radius * 2.0} {outer_radius}"
      role="img"
      aria-label="The seats, from firmly for on the left to firmly against on the right"
      on.pointerleave={spotlight.clear()}
    >
      for bench in @plan.benches key bench.bloc.id {
        <path
          d={dots(bench.seats, @plan.seat_radius)}
          data-stance={bench.bloc.stance.name}
          class.lit={spotlight.is_on(bench.bloc.id)}
          on.pointerenter={spotlight.shine([bench.bloc.id])}
        />
      }
    </svg>
    <Caption/>
  </figure>
}

view Caption() {
  live count = session.current.count()

  <figcaption>
    match spotlight.blocs {
      [] => {
        <b class.long={@count.firm.ayes + @count.firm.noes >= 1000}>
          <span class="ayes">{@count.firm.ayes.with_commas()}</span>
          "–"
          <span class="noes">{@count.firm.noes.with_commas()}</span>
        </b>
        <small>"{@count.uncommitted.with_commas()} uncommitted"</small>
      }
      [bloc] => {
        <b>{bloc.seats.with_commas()}</b>
        <small>{bloc.name}</small>
      }
      else => {
        <b>{spotlight.blocs.sum(bloc => bloc.seats).with_commas()}</b>
        <small>"in {spotlight.blocs.size} blocs"</small>
      }
    }
  </figcaption>
}

// A bloc's seats are one path, so that a chamber of thousands is still only a few elements.
fn dots(seats: [Seat], radius: F64) -> Text {
  (r, across) = (radius.to_fixed(2), (radius * 2.0).to_fixed(2))
  circle = "a{r} {r} 0 1 0 {across} 0a{r} {r} 0 1 0 -{across} 0"
  seats.map(seat => "M{(seat.x - radius).to_fixed(2)} {seat.y.to_fixed(2)}{circle}").join("")
}
