// The maps. Each is 960 meters by 600, and teaches one more thing than the one before it.
import ./mission { Mission, Site }
import ./shapes { crag, drift, hollow, place }
import ./terrain { Ground, Landmark, Terrain }

pub table MissionId | title: Str {
  first_tracks      | "First Tracks"
  needle            | "Eye of the Needle"
  wall              | "Nose to the Wall"
  blind_side        | "The Blind Side"
  sand_sea          | "Litter in the Sand Sea"
  labyrinth         | "Labyrinth of Night"
}

pub fn MissionId.next(self) -> MissionId? { MissionId.all.get(Int(self) + 1) }

pub fn MissionId.mission(self) -> Mission {
  match self {
    :first_tracks => first_tracks()
    :needle => needle()
    :wall => wall()
    :blind_side => blind_side()
    :sand_sea => sand_sea()
    :labyrinth => labyrinth()
  }
}

fn first_tracks() -> Mission {
  ground = Ground {
    sands: [
      drift([
        (230, -90), (560, -90), (470, 130), (560, 330), (500, 480), (600, 700), (170, 700),
        (230, 470), (150, 250),
      ]),
    ],
    pits: [hollow(690, 440, 150, 96), hollow(350, 110, 110, 70)],
    cliffs: [
      crag([(-60, -60), (160, -60), (135, 70), (80, 135), (-60, 170)]),
      crag([(790, 660), (835, 530), (905, 490), (1020, 505), (1020, 660)]),
      crag([(835, 55), (900, 40), (930, 85), (890, 130), (840, 110)]),
    ],
  }

  landmarks = [Landmark { name: "The Thumb", kind: :spire, position: place(660, 180), range: 125 }]
  Mission {
    briefing: "Draw a line from the rover to the ring. Sand will scatter the possible rovers, "
      + "so swing past the Thumb to gather them again.",
    terrain: Terrain { ground, landmarks },
    start: place(100, 400),
    sites: [
      Site {
        name: "Blueberry Flat",
        position: place(840, 330),
        radius: 26,
        finding: "Tiny round stones, which only form in water. Please don't eat them.",
      },
    ],
    steps_per_sol: 190,
  }
}

fn needle() -> Mission {
  ground = Ground {
    sands: [
      drift([
        (150, -90), (500, -90), (470, 120), (490, 260), (390, 380), (400, 700), (-90, 700),
        (-90, 330), (170, 290),
      ]),
    ],
    pits: [
      drift([(600, -80), (730, -80), (690, 110), (735, 280), (590, 285), (610, 130)]),
      drift([(595, 335), (740, 330), (700, 480), (760, 680), (600, 680), (630, 490)]),
      hollow(300, 330, 90, 64),
    ],
    cliffs: [
      crag([(810, 660), (830, 540), (890, 470), (1020, 450), (1020, 660)]),
      crag([(850, -60), (1020, -60), (1020, 80), (900, 60)]),
    ],
  }

  landmarks = [
    Landmark { name: "Old Faithless", kind: :spire, position: place(290, 90), range: 85 },
    Landmark { name: "Croquet Hoop", kind: :arch, position: place(470, 420), range: 115 },
  ]

  Mission {
    briefing: "The only way east is a narrow bridge between two pits. "
      + "A wide cloud won't fit, so gather it just before you cross.",
    terrain: Terrain { ground, landmarks },
    start: place(80, 130),
    sites: [
      Site {
        name: "The Far Shore",
        position: place(860, 210),
        radius: 26,
        finding: "Ripples in the mudstone. You've missed the beach by three billion years.",
      },
    ],
    steps_per_sol: 220,
  }
}

fn wall() -> Mission {
  ground = Ground {
    sands: [
      drift([(170, -90), (440, -90), (460, 190), (420, 380), (500, 700), (140, 700), (230, 330)]),
    ],
    pits: [
      hollow(600, 450, 170, 130),
      hollow(800, 465, 150, 80),
      hollow(860, 250, 110, 90),
    ],
    cliffs: [
      crag([
        (330, -60), (780, -60), (770, 140), (735, 300), (650, 305), (655, 125), (400, 130),
        (345, 80),
      ]),
      crag([(-60, 480), (50, 495), (95, 560), (90, 660), (-60, 660)]),
    ],
  }

  Mission {
    briefing: "There are no landmarks here. Draw your line right into a cliff, and the rovers "
      + "line up along it. A corner lines them up both ways.",
    terrain: Terrain { ground },
    start: place(80, 290),
    sites: [
      Site {
        name: "Bumper's Rest",
        position: place(830, 365),
        radius: 26,
        finding: "Veins of gypsum, and a fleck of paint that matches your bumper.",
      },
    ],
    steps_per_sol: 290,
  }
}

fn blind_side() -> Mission {
  ground = Ground {
    sands: [
      drift([(130, 210), (330, 300), (470, 290), (520, 420), (470, 700), (100, 700), (170, 450)]),
      drift([(690, 270), (800, 230), (1050, 200), (1050, 390), (760, 390)]),
    ],
    pits: [
      hollow(700, 490, 70, 150),
      hollow(400, 540, 130, 70),
      hollow(860, 315, 100, 70),
      hollow(740, 60, 80, 70),
    ],
    cliffs: [
      crag([(300, 130), (380, 90), (440, 175), (525, 190), (520, 250), (400, 265), (320, 220)]),
      crag([(575, 190), (660, 170), (690, 120), (745, 140), (735, 230), (580, 252)]),
    ],
  }

  landmarks = [
    Landmark { name: "The Lighthouse", kind: :spire, position: place(555, 95), range: 295 },
  ]

  Mission {
    briefing: "The Lighthouse shows from far away, but not through rock. "
      + "Only the rovers that reach its glow can see it.",
    terrain: Terrain { ground, landmarks },
    start: place(70, 440),
    sites: [
      Site {
        name: "Shady Grove",
        position: place(810, 480),
        radius: 26,
        finding: "Frost, in a place where the sun never reaches. There's no grove.",
      },
      Site {
        name: "Lookout Point",
        position: place(860, 110),
        radius: 26,
        finding: "A whiff of methane. The rover says that it wasn't responsible.",
      },
    ],
    steps_per_sol: 230,
  }
}

fn sand_sea() -> Mission {
  ground = Ground {
    sands: [drift([(-300, -300), (1260, -300), (1260, 900), (-300, 900)])],
    pits: [
      hollow(330, 440, 150, 90),
      hollow(375, 250, 110, 70),
      hollow(170, 110, 140, 80),
      hollow(670, 290, 100, 120),
      hollow(820, 90, 130, 70),
      hollow(590, 530, 130, 60),
    ],
    cliffs: [crag([(890, 250), (1020, 220), (1020, 350), (905, 330)])],
  }

  landmarks = [
    Landmark { name: "Heat shield", kind: :wreck, position: place(190, 310), range: 65 },
    Landmark { name: "Parachute", kind: :wreck, position: place(440, 110), range: 75 },
    Landmark { name: "Backshell", kind: :wreck, position: place(780, 200), range: 60 },
    Landmark { name: "Sky crane", kind: :wreck, position: place(760, 460), range: 70 },
  ]

  Mission {
    briefing: "It's sand all the way. Luckily you dropped a few things while landing, "
      + "so hop from one piece of litter to the next.",
    terrain: Terrain { ground, landmarks },
    start: place(80, 510),
    sites: [
      Site {
        name: "Dune 42",
        position: place(570, 115),
        radius: 30,
        finding: "Sand. The geologists are beside themselves.",
      },
      Site {
        name: "Iron Egg",
        position: place(860, 520),
        radius: 30,
        finding: "A meteorite. Somebody else's litter, for a change.",
      },
    ],
    steps_per_sol: 160,
  }
}

fn labyrinth() -> Mission {
  ground = Ground {
    sands: [
      drift([(110, 250), (330, 230), (420, 330), (400, 700), (120, 700)]),
      drift([(380, -90), (760, -90), (740, 170), (560, 200), (400, 150)]),
      drift([(560, 380), (800, 330), (1050, 250), (1050, 440), (760, 480), (600, 520)]),
    ],
    pits: [
      hollow(310, 545, 120, 64),
      hollow(570, 40, 120, 60),
      hollow(560, 440, 80, 70),
      hollow(905, 340, 80, 70),
      hollow(150, 195, 80, 60),
      hollow(700, 560, 110, 56),
    ],
    cliffs: [
      crag([(-60, 290), (130, 300), (215, 345), (200, 400), (90, 390), (-60, 410)]),
      crag([
        (270, 130), (350, 110), (400, 200), (480, 215), (475, 400), (455, 470), (400, 455),
        (405, 290), (285, 270),
      ]),
      crag([(590, 200), (720, 190), (770, 250), (750, 340), (660, 330), (600, 290)]),
      crag([(800, -60), (1020, -60), (1020, 190), (925, 180), (920, 70), (810, 60)]),
    ],
  }

  landmarks = [
    Landmark { name: "The Minotaur", kind: :spire, position: place(150, 70), range: 150 },
    Landmark { name: "Ariadne's Gate", kind: :arch, position: place(535, 290), range: 150 },
    Landmark { name: "Icarus", kind: :wreck, position: place(790, 450), range: 85 },
  ]

  Mission {
    briefing: "Three samples lie deep in the canyons. Choose your order, "
      + "and use everything that you know.",
    terrain: Terrain { ground, landmarks },
    start: place(70, 520),
    sites: [
      Site {
        name: "Opal Alcove",
        position: place(320, 55),
        radius: 26,
        finding: "Opal, from an old hot spring. It's the least handy jewelry shop there is.",
      },
      Site {
        name: "Dead End",
        position: place(860, 130),
        radius: 26,
        finding: "Clay, in layers like a diary. Most of the entries say 'windy'.",
      },
      Site {
        name: "Leopard Rock",
        position: place(880, 530),
        radius: 26,
        finding: "Spots that might once have been alive. The argument will take decades.",
      },
    ],
    steps_per_sol: 220,
  }
}
