// A street's name and its note.
import ../rules/grades { unwired_finish }
import ../rules/puzzle { Puzzle }
import ./brief { Brief }
import ./dice { Dice }
import ./settings { Island, Setting }

// There are 101 of these, and 30 kinds of place. The two counts have no common factor, so the pairs
// don't come round again for 3,030 streets.
const namesakes = """
  Tamarind Pelican Calypso Nutmeg Lantern Hibiscus Tanager Cuatro Mango Firefly Sorrel Drummer’s
  Almond Egret Sequin Cocoa Moonrise Poui Kiskadee Bamboo Guava Tailor’s Coral Ginger Heron Ribbon
  Papaya Sunday Cedar Parrot Tassa Soursop Starlight Oleander Turtle Fiddler’s Plantain Indigo
  Manakin Whistle Cashew Daybreak Orchid Conch Pepper Weaver’s Jasmine Motmot Tinsel Coconut
  Midnight Fern Toucan Cymbal Lime Baker’s Saffron Agouti Feather Calabash Rainbow Samaan Dove
  Maraca Pomerac Cooper’s Vanilla Oriole Banner Cassava Sunset Lily Marlin Trumpet Clove Potter’s
  Begonia Trogon Velvet Pumpkin Monday Mahogany Cricket Parang Mauby Mason’s Laurel Plover Spangle
  Cinnamon Twilight Palmiste Iguana Bugle Melon Dyer’s Amber Swallow Garland Pimento Evening
  """

table places(setting: Setting) -> [Str; 6] {
  :town   => ["Street", "Square", "Corner", "Row", "Circus", "Lane"]
  :harbor => ["Quay", "Bay", "Wharf", "Landing", "Harbor", "Cove"]
  :garden => ["Gardens", "Green", "Park", "Grove", "Walk", "Pond"]
  :market => ["Market", "Fair", "Bazaar", "Yard", "Exchange", "Stalls"]
  :canal  => ["Canal", "Bridge", "Crossing", "Water", "Banks", "Reach"]
}

pub fn name(brief: Brief) -> Text {
  words = namesakes.words().list()
  place = places(brief.setting)[brief.serial / Setting.all.size % 6]
  "{words[brief.serial % words.size]} {place}"
}

table once_around(island: Island) -> Str {
  :fountain => "Once around the fountain takes eight beats."
  :pond     => "Once around the pond takes ten beats."
  :stalls   => "Once around the two stalls takes ten beats."
}

// A note is no longer than Plate XII's, since in a low window it takes its room from the street.
pub fn note(brief: Brief, puzzle: Puzzle, edit dice: Dice) -> Text {
  fact = if brief.takes_a_sweep {
    "No road gets home without a full sweep."
  } else if dice.one_in(2) {
    "But for the wires, they’d be home on beat {unwired_finish(puzzle)}."
  } else if brief.grade == :grand {
    "Every road home dips under two wires or more."
  } else {
    "No road gets home under high wire alone."
  }

  "{fact} {once_around(brief.setting.island)}"
}
