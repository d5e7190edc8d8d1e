// The Daily Special is a new lot for each date, and is the same for every player.
import time { Date }
import ./generator { Recipe }
import ./level { Level }

// The ships take turns from day to day.
const recipes: List<Recipe> = [
  Recipe { ship: :nibbler, width: 7, height: 5, lampposts: 2, cars: 7, tugs: 3 },
  Recipe { ship: :lopside, width: 9, height: 6, lampposts: 3, cars: 9, tugs: 4 },
  Recipe { ship: :mother_dough, width: 10, height: 7, lampposts: 3, cars: 10, tugs: 4 },
]

// A date's best score and game are stored under this, so they can be found without baking its lot.
pub fn id_for(date: Date) -> Text { "{date}" }

pub fn level_for(date: Date) -> Level {
  day = Int(date.day_number())
  Level {
    kind: :daily,
    id: id_for(date),
    title: "{date}",
    message: "A fresh lot, baked today. Every ship in the galaxy gets this one, so compare scores.",
    puzzle: generator.generate(recipes[day.floor_mod(recipes.size)], day),
  }
}
