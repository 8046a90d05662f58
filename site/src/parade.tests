// Watches the parade frame by frame, beside a plain model that uses none of the game's code.
import test_tabs { BrowserTab, becomes_true, css, wait }
import ./playing { beat, lead, lean, lean_of, open_plate, position_of, spot, whole }
import ./rules/dancers { Pose }

with test_tabs

const frame = 100ms
const beats_per_frame = 0.22

// The file is listed from its leader back, with each dancer's starting column and row.
data Dance { title: Text, file: List<(Text, Int, Int)>, route: Text }

const first_plate = Dance {
  title: "Beside the Pole",
  file: [("odile", 2, 4), ("kwesi", 1, 4), ("marisol", 0, 4)],
  route: "eeeeeeennnwwn",
}

// None of these routes is the solver's, and between them they have all six dancers.
const pair = Dance {
  title: "Hummingbird Corner",
  file: [("odile", 1, 6), ("teo", 0, 6)],
  route: "eeenwsenwsenwnneeeennen",
}

const trio = Dance {
  title: "The Four Bridges",
  file: [("odile", 0, 5), ("anselm", 0, 6), ("imani", 0, 7)],
  route: "nnnneeseeseessswwnnnnneeesswsseeeene",
}

const quartet = Dance {
  title: "Last Lap",
  file: [("odile", 1, 6), ("imani", 1, 7), ("kwesi", 1, 8), ("marisol", 0, 8)],
  route: "neeseennnennneeee{"sswwnnee".repeat(3)}sswwsseesswswwswwnnnnnwnwwwwnn",
}

// On Plate V, Odile is usually in front.
const swapped_pair = Dance {
  title: "The Sea Fan’s Sweep",
  file: [("marisol", 1, 5), ("odile", 1, 6)],
  route: "neeeennneesseeee",
}

// A letter for each beat: tall, bow or sweep.
table steps(name: Str) -> Str {
  "odile"   => "ttb"
  "kwesi"   => "tttb"
  "marisol" => "tttss"
  "teo"     => "tb"
  "imani"   => "tbsb"
  else      => "ttbssb"
}

fn lean_after(name: Str, beats: Int) -> F64 {
  match steps(name)[beats % steps(name).size] {
    't' => lean(:tall)
    'b' => lean(:bow)
    else => lean(:sweep)
  }
}

// Where a dancer should be drawn after some beats. They go straight on through the arch.
fn point_after(dance: Dance, place: Int, beats: Int) -> (F64, F64) {
  (_, first_column, first_row) = dance.file[max(place - beats, 0)]
  onward = dance.route + dance.route[dance.route.size - 1..]
  walked = onward.bytes[..max(beats - place, 0)]
  column = first_column + walked.count(way => way == 'e') - walked.count(way => way == 'w')
  row = first_row + walked.count(way => way == 's') - walked.count(way => way == 'n')
  (F64(column * 64 - row * 19), F64(row * 54))
}

fn expect_frame(tab: BrowserTab, dance: Dance, elapsed: F64) {
  (last, next, nearest) = (whole(elapsed.floor()), whole(elapsed.ceil()), whole(elapsed.round()))
  share = elapsed - F64(last)
  shown = (beat(tab) else 0) - 1
  expect (F64(shown) - min(elapsed, F64(dance.route.size))).abs() < 0.501
  for place, (name, _, _) in dance.file {
    // A dancer leaves the street a beat after reaching the arch.
    past_the_arch = elapsed - F64(dance.route.size + place)
    if past_the_arch > 0.999 {
      expect past_the_arch < 1.001 or tab.count(css(".dancer.{name}")) == 0
      continue
    }

    opacity = tab.attribute(css(".dancer.{name}"), "opacity") else "1"
    expect past_the_arch > 0.001 or opacity.to_float() == 1.0
    expect past_the_arch < 0.5 or (opacity.to_float() else 1.0) < 0.9

    (from, to) = (point_after(dance, place, last), point_after(dance, place, next))
    (x, y) = position_of(tab, ".dancer.{name}") else panic("they should be in the street")
    expect (from.0 + (to.0 - from.0) * share - x).abs() < 0.1
    expect (from.1 + (to.1 - from.1) * share - y).abs() < 0.1

    leaning = lean_of(tab, ".dancer.{name}") else panic("they should be in the street")
    (before, after) = (lean_after(name, last), lean_after(name, next))
    expect min(before, after) <= leaning <= max(before, after)
    is_on_the_beat = (elapsed - F64(nearest)).abs() <= beats_per_frame / 2.0
    if is_on_the_beat {
      expect (leaning - lean_after(name, nearest)).abs() < 3.0
      in_margin = tab.texts(css(".wears-{name} .cycle [aria-current]"))[0]
      expect lean(Pose.from_name(in_margin) else panic("it's a pose")) == lean_after(name, nearest)
    }
  }
}

fn leader_at(tab: BrowserTab, dance: Dance) -> Text? {
  tab.attribute(css(".dancer.{dance.file[0].0}"), "transform")
}

fn expect_parade(tab: BrowserTab, dance: Dance) {
  expect becomes_true(10s, () => beat(tab) == 1)
  start = spot(dance.file[0].1, dance.file[0].2)
  expect leader_at(tab, dance) == start and tab.count(css(".offstage")) == 0
  for _ in 0..3 {
    if leader_at(tab, dance) == start { wait(frame) }
  }

  // The last few frames see that the street stays empty.
  length = F64(dance.route.size + dance.file.size)
  for frames in 1..whole((length / beats_per_frame).ceil()) + 4 {
    expect_frame(tab, dance, F64(frames) * beats_per_frame)
    wait(frame)
  }
}

test "every dancer keeps to the player's own route, in their own pose and at one pace" {
  set_time_limit(480s)
  dance = each(first_plate, pair, trio, quartet)
  tab = open_plate(dance.title)
  lead(tab, dance.route)
  expect_parade(tab, dance)
}

test "the parade goes by the file as it stands" {
  set_time_limit(120s)
  tab = open_plate(swapped_pair.title)
  tab.click("Let Marisol lead")
  lead(tab, swapped_pair.route)
  expect_parade(tab, swapped_pair)
}

test "a way that was taken back is left out of the parade" {
  set_time_limit(120s)
  tab = open_plate(pair.title)
  lead(tab, "eeneswnnneeeennen")
  wait(4s)
  (key, presses, kept) = each(("z", 15, 2), ("r", 1, 0))
  for _ in 0..presses { tab.press(key) }
  lead(tab, pair.route[kept..])
  expect_parade(tab, pair)
}

test "a saved route can be watched again after a reload" {
  set_time_limit(120s)
  tab = open_plate(pair.title)
  lead(tab, pair.route)
  tab.reload()
  tab.click("Watch again")
  expect_parade(tab, pair)
}

test "with reduced motion, the parade waits until it's asked for" {
  set_time_limit(120s)
  tab = open_plate(pair.title)
  tab.set_reduced_motion(true)
  lead(tab, pair.route)
  expect not becomes_true(4s, () => tab.count(css(".dancer")) > 0)
  tab.click("Watch again")
  expect_parade(tab, pair)
}
