part of preview

proof fn edges_are_switches(preview: Preview, track: [Pulse], limb: Int, frame: Int) {
  require 0 <= limb < preview.trips.size, 0 <= frame < preview.length
  require track == preview.trips[limb].map(trip => Pulse { open: trip.open, close: trip.close })
  claim preview.has_edges_of(track, limb, frame)

  own = preview.trips[limb]
  trip_log.edges_are_true(own, frame)
  trip_log.nearest_trips_tell(own, 0, -1)
  prove phase_in(own, frame).valve == preview.switched[frame].cylinders[limb].valve
  prove if frame > 0 {
    phase_in(own, frame - 1).valve == preview.switched[frame - 1].cylinders[limb].valve
  }

  prove phase_in(own, frame - 1).valve == preview.starts[frame].cylinders[limb].valve
  prove every at, trip in own {
    track[at].open == trip.open and track[at].close == trip.close
  }

  prove tape.has_edge(track, frame, true) == any trip in own { trip.open == frame }
  prove tape.has_edge(track, frame, false) == any trip in own { trip.close == frame }
}
