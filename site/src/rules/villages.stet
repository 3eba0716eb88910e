// The villages that hire a pilot, and the mascots that stand in them.
import ./ballot { candidate_count }
import ./count { FinalSeconds }

pub table Mascot | title: Str | initial: Str | color: Literal {
  cow            | "Cow"      | "C"          | "#ff6f91"
  owl            | "Owl"      | "O"          | "#ffcf4a"
  goose          | "Goose"    | "G"          | "#6ff0b0"
  unicorn        | "Unicorn"  | "U"          | "#dcb0ff"
  fox            | "Fox"      | "F"          | "#ff9440"
  pig            | "Pig"      | "P"          | "#ff8fd0"
  rabbit         | "Rabbit"   | "R"          | "#c6f55c"
  badger         | "Badger"   | "B"          | "#86f3ff"
  hen            | "Hen"      | "H"          | "#ff7462"
  narwhal        | "Narwhal"  | "N"          | "#74f0e2"
  mouse          | "Mouse"    | "M"          | "#ffe066"
  koala          | "Koala"    | "K"          | "#eda6ff"
}

// The wind is how far old smoke drifts in a second, and blows to the right if it's positive.
pub table Village | title: Str      | weather: Str   | wind: F64 | final_seconds: FinalSeconds {
  puddle          | "Little Puddle" | "Light airs"   | 0.6       | 30
  bramble         | "Upper Bramble" | "Fresh breeze" | -1.2      | 25
  bluster         | "Bluster Head"  | "Half a gale"  | 2.0       | 20
}

// A village's initials share strokes, so that one can be made into another, or mistaken for it.
pub table mascots_of(village: Village) -> [Mascot; candidate_count] {
  :puddle  => [:cow, :owl, :goose, :unicorn]
  :bramble => [:fox, :pig, :rabbit, :badger]
  :bluster => [:hen, :narwhal, :mouse, :koala]
}

expect Village.all.map(village => Int(village.final_seconds)) == [30, 25, 20]

expect Village.all.map(village => mascots_of(village).map(mascot => mascot.initial).join(""))
  == ["COGU", "FPRB", "HNMK"]

expect Mascot.all.all(mascot => mascot.title.starts_with(mascot.initial))
