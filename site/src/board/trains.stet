// The trains and their signals.
import ../rules/railway { Railway, Train }
import ../rules/service { Service, Villager }
import ../state/session
import ./geometry { on_route }

pub view Trains(service: Service) {
  for train in service.railway.trains {
    <Signal railway={service.railway} train={train}/>
    <TrainDrawing train={train} passengers={service.villagers.filter(it => it.is_aboard(train))}/>
  }
}

// A signal stands where a train's own track meets shared track, and clears once that's held for it.
view Signal(railway: Railway, train: Train) {
  guarded = railway.signal_for(train) else return
  is_clear = train.leg == :outbound and train.reach >= guarded and train.from < guarded

  <g
    class="signal"
    class.clear={is_clear}
    transform="{on_route(train.route, F64(guarded) - 0.62)} translate(0 21)"
  >
    <circle class="glow" r="12"/>
    <circle class="lamp" r="5.5"/>
  </g>
}

// The engine and its open coach fit on one section together. The engine pushes on the way home.
view TrainDrawing(train: Train, passengers: List<Villager>) {
  live middle = train.position(session.time)

  <g class="train livery-{train.halt}">
    <g class="coach" transform={on_route(train.route, @middle - 0.22)}>
      <rect class="frame" x="-15" y="-9.5" width="30" height="19" rx="4"/>
      <rect class="paint" x="-14" y="-8.5" width="28" height="17" rx="3"/>
      <rect class="floor" x="-12.5" y="-6" width="25" height="12" rx="2"/>
      for seat, passenger in passengers key seat {
        <circle class="passenger {passenger.musician.instrument.name}" cx={8 - seat * 8} r="4.3"/>
      }
    </g>
    <g class="engine" transform={on_route(train.route, @middle + 0.26)}>
      <rect class="frame" x="-14" y="-8.5" width="26" height="17" rx="3"/>
      <rect class="paint" x="-6" y="-6" width="17" height="12" rx="5"/>
      <rect class="cab" x="-13" y="-8" width="10" height="16" rx="2"/>
      <circle class="dome" cx="1" r="2.5"/>
      <circle class="frame" cx="7" r="3"/>
      if train.from != train.to { <Steam drift={F64(train.from - train.to)}/> }
    </g>
  </g>
}

// The engine puffs in time with the band.
view Steam(drift: F64) {
  for puff in 0..3 {
    age = ((session.time * 2.0).floor_mod(1.0) + F64(puff)) / 3.0
    <circle
      class="steam"
      cx={7.0 + drift * 30.0 * age}
      cy={-14.0 * age}
      r={3.0 + 6.0 * age}
      opacity={0.85 * (1.0 - age)}
    />
  }
}
