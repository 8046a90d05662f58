import ./rules/dancers { Dancer }

pub table name(dancer: Dancer) -> Str {
  :odile   => "Odile"
  :kwesi   => "Kwesi"
  :marisol => "Marisol"
  :teo     => "Teo"
  :imani   => "Imani"
  :anselm  => "Anselm"
}

pub table costume(dancer: Dancer) -> Str {
  :odile   => "Scarlet Ibis"
  :kwesi   => "Blue Emperor"
  :marisol => "Sea Fan"
  :teo     => "Hummingbird"
  :imani   => "Spring Tide"
  :anselm  => "Yellow Poui"
}

pub table dance(dancer: Dancer) -> Str {
  :odile   => "Bows on every third beat."
  :kwesi   => "Bows on every fourth beat."
  :marisol => "Sweeps low for two beats in five."
  :teo     => "Bows on every second beat."
  :imani   => "Rolls down and up again in four."
  :anselm  => "Sinks, holds and rises in six."
}

pub table craft(dancer: Dancer) -> Str {
  :odile   => "She cuts and dyes every feather herself."
  :kwesi   => "The drummers take their time from him."
  :marisol => "That lunge took her nine seasons to perfect."
  :teo     => "He has the quickest stilts in the band."
  :imani   => "She composed the step, and now teaches it."
  :anselm  => "He carves the stilts that they all dance on."
}
