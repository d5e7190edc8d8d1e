// The lots of the campaign, in order. rules/plan.stet explains `rows`, and rules/moves.stet
// `steps`.
import ../rules/moves { parse_solution }
import ../rules/plan
import ../rules/ship { Ship }
import ./level { Level }
import ./puzzle { Puzzle }

pub const levels: List<Level> = List.filled_by(listings.size, level_at)

// The lot that follows one of the campaign's, unless that's the last.
pub fn after(level: Level) -> Level? {
  :campaign(place) = level.kind else return none
  levels.get(place + 1)
}

data Listing { title: Text, message: Text, ship: Ship, rows: Text, steps: Text }

fn level_at(place: Int) -> Level {
  Listing { title, message, ship, rows, steps } = listings[place]
  lot = plan.parse(rows) else panic("a level's plan is malformed")
  solution = parse_solution(steps) else panic("a level's solution is malformed")
  Level {
    kind: :campaign(place),
    id: title,
    title,
    message,
    puzzle: Puzzle { ship, lot, solution },
  }
}

const listings: List<Listing> = [
  Listing {
    title: "First Contact",
    message: "We come in peace, for the sale. Two cars are in our spot. Tug them up with an arrow button, then land.",
    ship: :nibbler,
    rows: """
      b......
      ..c.aa.
      ..*.*..
      .......
      d......
      ------^
      """,
    steps: "1 1 up, 1 1 land",
  },
  Listing {
    title: "Elbow Room",
    message: "The beam takes all that it touches. Drag the ship out over the fence to catch less.",
    ship: :nibbler,
    rows: """
      .......
      .b...a.
      .b*.*a.
      .......
      c.....d
      ---^---
      """,
    steps: "-1 1 left, 3 1 right, 1 1 land",
  },
  Listing {
    title: "Common Courtesy",
    message: "There is room to land, but Earthlings honk if they can't drive home.",
    ship: :nibbler,
    rows: """
      ...aa..
      .......
      ..*.*.b
      c.....b
      .......
      ---^---
      """,
    steps: "-1 1 down, 1 1 land",
  },
  Listing {
    title: "Anchors Aweigh",
    message: "A car that's against a lamppost or the fence stays put while the rest move.",
    ship: :nibbler,
    rows: """
      .aa....
      c....*.
      c.ef.b.
      c.e.*b.
      ......d
      ^------
      """,
    steps: "3 0 right, 2 0 down, 2 0 land",
  },
  Listing {
    title: "Lunch Rush",
    message: "Cars shunt whatever they meet, even outside the beam. First find where we fit.",
    ship: :nibbler,
    rows: """
      .a.....
      .a.*..c
      .*.e..c
      .ggdb..
      ......f
      -----^-
      """,
    steps: "1 0 left, 2 0 down, 1 1 down, 2 0 land",
  },
  Listing {
    title: "A Bigger Bite",
    message: "We told our friends, and they brought the Lopside. Lampposts fit through its holes.",
    ship: :lopside,
    rows: """
      ......ge
      .*.....e
      ..cc...d
      ..a.*..d
      ..a..f.b
      .......b
      ------^-
      """,
    steps: "1 1 up, 1 0 up, 0 2 land",
  },
  Listing {
    title: "Food Court",
    message: "Our scans show a stall that sells tiny models of our ships. With mustard.",
    ship: :lopside,
    rows: """
      abb..cc.
      a......e
      .d*.f..e
      .d.*f...
      ........
      g.......
      -^------
      """,
    steps: "1 1 left, 1 1 up, 5 0 right, 2 2 land",
  },
  Listing {
    title: "Matinee",
    message: "The cinema has a film about us. We hear that it gets the parking all wrong.",
    ship: :lopside,
    rows: """
      jj.......
      ei.c*....
      e........
      g.*....d.
      ..a.*...h
      .f...bb..
      --^------
      """,
    steps: "1 0 up, 2 2 right, 4 1 down, 3 0 land",
  },
  Listing {
    title: "Double Coupons",
    message: "Forty light years, and the coupon runs out tonight.",
    ship: :lopside,
    rows: """
      ....ffg..
      ..hh..gd.
      ee...*id.
      aaj*.....
      ....*.bb.
      ......cc.
      -----^---
      """,
    steps: "1 1 up, 2 2 right, 1 -2 right, 1 1 up, 0 2 land",
  },
  Listing {
    title: "The Long Way Round",
    message: "Sometimes a car has to cross the whole landing space to get out of it.",
    ship: :lopside,
    rows: """
      .........
      ...gg....
      ....ab...
      h.*..b...
      c..fj*i*.
      ee....dd.
      --^------
      """,
    steps: "1 0 left, 1 0 left, 1 0 up, 1 0 left, 2 2 right, 3 0 land",
  },
  Listing {
    title: "Mother Is Coming",
    message: "The Mother Dough wants to see this mall for herself. Do not scratch her crust.",
    ship: :mother_dough,
    rows: """
      ..........
      ......*.gg
      .h.*......
      .h.c......
      e...d..bb.
      a.*.dji..f
      a.........
      --------^-
      """,
    steps: "1 1 left, 2 -2 up, 2 0 down, 2 0 land",
  },
  Listing {
    title: "Returns Desk",
    message: "The sweater had only two sleeves. We have kept the receipt.",
    ship: :mother_dough,
    rows: """
      ....k.....
      .*.....*..
      db........
      db....*...
      h..e....aa
      i...j.l...
      m.ffjc..g.
      ------^---
      """,
    steps: "2 0 left, 3 1 down, 1 2 up, 3 0 land",
  },
  Listing {
    title: "Valet Service",
    message: "An Earthling has thrown us his keys. We think that it is a great honor.",
    ship: :mother_dough,
    rows: """
      .mfe......
      ..fe*.....
      .*.h....a.
      ......*.a.
      .c..i.k...
      dc..bb.j..
      dl.g......
      --^-------
      """,
    steps: "2 2 down, 1 0 left, 5 2 right, 4 1 down, 3 0 land",
  },
  Listing {
    title: "Late-Night Shopping",
    message: "We have crossed asteroid belts that were better parked than this.",
    ship: :mother_dough,
    rows: """
      ........hh
      c.*...a...
      c....*a..d
      ......j..d
      .....bf*.l
      .e.g.....k
      .......mii
      -^--------
      """,
    steps: "0 1 down, 0 1 right, -1 1 down, 1 5 left, 1 3 down, 0 0 land",
  },
  Listing {
    title: "Black Hole Friday",
    message: "Everything must go. That includes the cars.",
    ship: :mother_dough,
    rows: """
      g.........
      ..*..cchh.
      ..fblk..*a
      ...b.*...e
      ........de
      .....m.ii.
      ........jj
      -------^--
      """,
    steps: "5 1 right, -4 1 left, 1 -2 up, 4 1 down, 5 0 up, 0 2 land",
  },
]
