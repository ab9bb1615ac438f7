// The twelve shires, in the order that they're meant to be played.
import ./kingdom { Island }
import ./land { Land }
import ./level { Level }

pub const shires: List<Level> = [
  Level {
    title: "A Fair Wind",
    advice: "Farmers bill you for each field you shade, and your treasury is empty. Lakes are free, so blow the kingdom east, then north onto the water.",
    days: 8,
    islands: [Island(1, 3, ["S#", "##"]), Island(2, 3, [".##", "S##"])],
    land: Land("""
      oo..ww..o
      o...w~~.o
      .ww.~~~..
      .wwT.....
      .wwTT.oo.
      ...TT.oow
      ~~.....ww
      """),
  },
  Level {
    title: "Horseshoe Lake",
    advice: "The Village is parked already. Bring the Castle over it, and never let the sun touch the Village's sail.",
    days: 6,
    islands: [Island(2, 3, ["#.#", "#S#"]), Island(4, 3, ["S.#", "###"])],
    land: Land("""
      ww...ooo.
      www..oo..
      .ww.....~
      ..ww~T~..
      o.ww~~~.w
      oo.....ww
      ooTT..www
      """),
  },
  Level {
    title: "The Back Door",
    advice: "Once both sails are in the sun, the islands fly as one for good. Choose where the lower sail slips out.",
    days: 7,
    islands: [Island(1, 2, ["#..", "###", "..S"]), Island(0, 3, [".S.", "###"])],
    land: Land("""
      .....wwww
      .~~..wwww
      .~w~TTTww
      ooo~.Twww
      o~~o.owww
      o~oTT...w
      ooTTT..ww
      """),
  },
  Level {
    title: "Three's a Crowd",
    advice: "A field is billed once, however many islands cover it. Stack them deep.",
    days: 7,
    islands: [
      Island(3, 2, ["#S#", "##."]),
      Island(2, 3, [".S", ".#", "##"]),
      Island(4, 4, ["S##"]),
    ],
    land: Land("""
      ooT~TTTww
      oo~~TTww.
      oooooTww.
      oo.ooow..
      o..o~w~~~
      ...~w.w..
      ...~~wwww
      """),
  },
  Level {
    title: "Changing of the Guard",
    advice: "Any higher island can hold a sail still. Pass it from one shadow to the next.",
    days: 8,
    islands: [
      Island(4, 2, ["S.", "##", "##"]),
      Island(3, 4, ["#S", ".#", ".#"]),
      Island(4, 2, ["S##"]),
    ],
    land: Land("""
      ..owow~~T
      ..Two~~~T
      .w.To..TT
      ~~.To..TT
      w~ooo~..T
      ooooow~~w
      ooooow~~w
      """),
  },
  Level {
    title: "The Long Haul",
    advice: "Send an island ahead, leave it waiting in the shade, and pick it up on the way past.",
    days: 10,
    islands: [
      Island(0, 3, [".##", "#S#", "..#"]),
      Island(2, 4, ["S##", ".#."]),
      Island(3, 1, ["#.", "##", "S."]),
    ],
    land: Land("""
      ..ooooooT
      .~ow.~~oT
      ~~ww~~.wT
      wwww~w~w~
      wwooT.~~~
      wwooTTT..
      ..ooTTT..
      """),
  },
  Level {
    title: "The Crag",
    advice: "The Crag has no sail and never moves. You pay for its shadow anyway, so you may as well use it.",
    days: 7,
    islands: [Island(4, 2, ["..#", "S##"]), Island(3, 2, ["#", "#"]), Island(3, 4, ["##S"])],
    land: Land("""
      ..o....~~
      ..o..o.~.
      ..w~ooo~o
      w.w~ooooo
      Tw~~~wwoo
      TTwwwwwwT
      TT.wwwwTT
      """),
  },
  Level {
    title: "Safe Harbor",
    advice: "A sail that drifts under the Crag stays there for good.",
    days: 9,
    islands: [
      Island(4, 3, ["##", "S#"]),
      Island(3, 1, [".#", "##"]),
      Island(5, 2, ["##", "S#"]),
      Island(6, 2, ["#S", ".#"]),
    ],
    land: Land("""
      ...oo~~ww
      ...w.w~wo
      TT.~~wwoo
      Tw...T~~o
      ww...TT~~
      ww..TT~~w
      ww.T~~~..
      """),
  },
  Level {
    title: "Over and Under",
    advice: "The Crag only catches what flies below it. The rest sail right over.",
    days: 10,
    islands: [
      Island(1, 2, [".#.", "S##", "#.."]),
      Island(3, 2, ["##", "S.", "#."]),
      Island(5, 3, ["#.", "##"]),
      Island(2, 4, ["#.", "#S"]),
    ],
    land: Land("""
      owwww....
      oowww....
      wwTTT.~.o
      wwTT.~~.o
      oooo.~wTw
      w.~~..~.w
      w.~~..~.w
      """),
  },
  Level {
    title: "Tulip Fever",
    advice: "The lake is near enough. The trouble is fitting on it.",
    days: 10,
    islands: [
      Island(5, 2, ["S.", "##", "##"]),
      Island(3, 2, ["##S", ".#."]),
      Island(3, 3, [".#", "#S"]),
      Island(5, 2, ["S##"]),
    ],
    land: Land("""
      ......www
      ...~~~.ww
      ..~~~~~ww
      .oo~Towww
      .~~~Tooww
      ....Tooww
      .....Twww
      """),
  },
  Level {
    title: "The Grand Procession",
    advice: "Sometimes the way forward begins with a step back.",
    days: 12,
    islands: [
      Island(4, 3, ["##S", "##.", ".#."]),
      Island(3, 2, ["###", "#S."]),
      Island(6, 3, [".#.", "#S#"]),
      Island(4, 5, ["#S", "#."]),
    ],
    land: Land("""
      ..TTooo.w
      ..~~~.o.w
      w.~.~~..w
      w.w~~.o.w
      ~~wT.ooow
      ~~wTToooo
      ~wTTTwwwo
      """),
  },
  Level {
    title: "The Great Audit",
    advice: "Five islands, thirteen days, and an assessor who counts every field.",
    days: 13,
    islands: [
      Island(5, 2, ["##.", ".#S", "##."]),
      Island(3, 2, [".S.", "###"]),
      Island(4, 4, [".S", "##", "#."]),
      Island(6, 1, ["#", "#", "S"]),
      Island(7, 1, ["S", "#", "#"]),
    ],
    land: Land("""
      ..ww...oo
      ..ww...oo
      ..www..o.
      ~~~~~.w..
      w~~~~~woo
      ~~Tw~~woo
      w~ooo....
      """),
  },
]
