// The maps. Each is 960 meters by 600, and teaches one more thing than the one before it.
import ./mission { Mission, Site }
import ./shapes { crag, drift, hollow, place }
import ./terrain { Ground, Landmark, Terrain }

pub table MissionId | title: Str {
  first_tracks      | "First Tracks"
}

pub fn MissionId.mission(self) -> Mission {
  match self {
    :first_tracks => first_tracks()
  }
}

fn first_tracks() -> Mission {
  ground = Ground {
    sands: [
      drift([
        (230, -90), (560, -90), (470, 130), (560, 330), (500, 480), (600, 700), (170, 700),
        (230, 470), (150, 250),
      ]),
    ],
    pits: [hollow(690, 440, 150, 96), hollow(350, 110, 110, 70)],
    cliffs: [
      crag([(-60, -60), (160, -60), (135, 70), (80, 135), (-60, 170)]),
      crag([(790, 660), (835, 530), (905, 490), (1020, 505), (1020, 660)]),
      crag([(835, 55), (900, 40), (930, 85), (890, 130), (840, 110)]),
    ],
  }

  landmarks = [Landmark { name: "The Thumb", kind: :spire, position: place(660, 180), range: 115 }]
  Mission {
    briefing: "Draw a line from the rover to the ring. Sand will scatter the possible rovers, so swing past the Thumb to gather them again.",
    terrain: Terrain { ground, landmarks },
    start: place(100, 400),
    sites: [
      Site {
        name: "Blueberry Flat",
        position: place(840, 330),
        radius: 26,
        finding: "Tiny round stones, which only form in water. Please don't eat them.",
      },
    ],
    steps_per_sol: 190,
  }
}
