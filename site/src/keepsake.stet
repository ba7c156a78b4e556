// What's kept of a larva once it has flown. This is saved in the browser, so it has its own types,
// and they don't change when the tray's do.
import json { Json }
import ./life/larva { Larva }
import ./life/memory { Grievance }
import ./life/pace { ticks_per_second }
import ./life/travels { Home }
import ./sand/vector { Vector }

// Lengths are in tenths of a cell.
pub data Dot { x: u16, y: u16 }
Dot is Json

pub type Ending = hunger | repairs | cocoon | lifted
Ending is Json

pub data Stay { center: Dot, radius: u16, meals: u8, ending: Ending }
Stay is Json

// A path that's cut has lost its oldest part. The earlier pits came before those in `stays`.
// `carries` has the place of each point that the larva was carried to, from the point before.
pub data Keepsake {
  name: Text,
  emerged_at: Moment,
  lifetime_ticks: Size,
  centimeters: Size,
  path: List<Dot>,
  stays: List<Stay>,
  is_path_cut: Bool = false,
  earlier_pits: Size = 0,
  earlier_meals: u8 = 0,
  carries: List<u16> = [],
}

pub Keepsake is Json

pub fn Keepsake.of_larva(larva: Larva, emerged_at: Moment) -> Keepsake {
  // The caption's figures are those of the whole life.
  claim result.pit_count() == larva.travels.pit_count() and result.lifetime_ticks == larva.age
  claim result.centimeters == larva.travels.centimeters()

  // It says so exactly when something is left out.
  spec is_whole = larva.travels.dropped.points == 0 and larva.travels.dropped.pits == 0
  claim (result.caveat() is none) == is_whole

  Keepsake {
    name: larva.name,
    emerged_at,
    lifetime_ticks: larva.age,
    centimeters: larva.travels.centimeters(),
    path: larva.travels.path.map(dot),
    stays: larva.travels.homes.map(stay_in),
    is_path_cut: larva.travels.start() is none,
    earlier_pits: larva.travels.dropped.pits,
    earlier_meals: u8(larva.travels.dropped.meals),
    carries: larva.travels.carries.map(place => u16(place)),
  }
}

fn stay_in(home: Home) -> Stay {
  Stay {
    center: dot(home.pit.center),
    radius: tenths(home.pit.radius),
    meals: u8(home.meals),
    ending: if home.was_lifted_out { :lifted } else { ending(home.left_for) },
  }
}

fn tenths(cells: F64) -> u16 { u16((cells * 10.0).round().to_int_clamped(0, 65_535)) }
fn dot(point: Vector) -> Dot { Dot { x: tenths(point.x), y: tenths(point.y) } }
pub fn Dot.point(self) -> Vector { Vector { x: F64(@x), y: F64(@y) } / 10.0 }

table ending(left_for: Grievance?) -> Ending {
  some(:hunger)  => :hunger
  some(:repairs) => :repairs
  none           => :cocoon
}

pub fn Keepsake.pit_count(self) -> Int { @earlier_pits + @stays.size }

// The number of the first pit that's drawn.
pub fn Keepsake.first_number(self) -> Int { @earlier_pits + 1 }

pub fn Keepsake.summary(self) -> Text {
  pits = @pit_count().with_noun("pit", "pits")
  seconds = @lifetime_ticks / ticks_per_second
  "{pits} and {@centimeters} cm of trail in {seconds / 60} min {seconds % 60} s"
}

// What the drawing says of itself, if it doesn't show the whole life.
pub fn Keepsake.caveat(self) -> Text? {
  if @is_path_cut or @earlier_pits > 0 { "Only its latest travels are drawn" } else { none }
}

// What a screen reader says in place of the drawing.
pub fn Keepsake.description(self) -> Text {
  caption = "{@name}: {@summary()}"
  if @caveat() is some(caveat) { "{caption}. {caveat}" } else { caption }
}

pub fn Keepsake.legend(self) -> Text {
  beginning = if @is_path_cut { "its latest travels begin" } else { "it was set down" }
  pits = if @earlier_pits > 0 { "latest pits" } else { "pits" }
  dashes = if @carries.is_empty() { "" } else { " Dashes show where it was carried." }
  "The ink is blue where {beginning}, and rust where it flew.{dashes} These were its {pits}."
}

pub fn Keepsake.earlier_story(self) -> Text? {
  if @earlier_pits == 0 { return none }
  pits = @earlier_pits.with_noun("earlier pit", "earlier pits")
  "{pits} caught {ants(@earlier_meals)}."
}

// A line of a drawing's list, for consecutive pits that have the same story.
pub data Chapter { key first: Int, last: Int, story: Text }

pub fn Chapter.numbers(self) -> Text {
  if @first == @last { "{@first}." } else { "{@first}–{@last}." }
}

pub fn Keepsake.chapters(self) -> List<Chapter> {
  var chapters = List<Chapter>()
  for i, stay in @stays {
    (number, story) = (@first_number() + i, stay.story())
    if chapters.last()?.story == story {
      chapters[chapters.size - 1].last = number
    } else {
      chapters.push(Chapter { first: number, last: number, story })
    }
  }

  chapters
}

fn ants(meals: u8) -> Text {
  if meals == 0 { "nothing" } else { Int(meals).with_noun("ant", "ants") }
}

pub fn Stay.story(self) -> Text {
  catch_size = ants(@meals)
  match @ending {
    :hunger => "Caught {catch_size}, and left hungry."
    :repairs => "Caught {catch_size}, and left tired of repairs."
    :cocoon => "Caught {catch_size}, and spun its cocoon."
    :lifted => "Caught {catch_size}, and was lifted out."
  }
}
