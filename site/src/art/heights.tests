// The room that each height takes, once it has moved out of the way.
pub fn height_areas(level: Level, in_the_way: [Area]) -> List<Area> {
  height_spots(level, in_the_way).map(at => height_area.at(at))
}
