// Runs the real main on a simulated machine, and compares its reports with the model's. The files
// in scenes/ have the worked examples, by subject, and share the helpers here.
import random
import server/scenarios { run_command, write_file }
import ./helpers { block, rectangle, survey_file }
import ./model
import ./sketches

pub fn with_tool(scene: fn()) { scenarios.run(main, autostart: false, scene) }

// Writes YEAR.bpo, whose first record is a block with the outline `ground`.
pub fn write_survey(year: u16, ground: List<u8>, others: [List<u8>]) {
  write_file("{year}.bpo", survey_file(year, [block(1, [ground])] + others))
}

// A square of forest in the north-west of the grid.
pub fn whole(side: u16) -> List<u8> { rectangle(0, 0, side, side) }

// What's left of that square when a cloud hides its west half.
pub fn east_half(side: u16) -> List<u8> { rectangle(side / 2, 0, side / 2, side) }

// 100 cells that lie just west of `east_half(40)`.
pub fn square() -> List<u8> { rectangle(10, 10, 10, 10) }

test "any surveys, in any order, are reported as the model has them" (seed: u32) with scenarios {
  reach = each(model.reaches_to_try())
  option = if reach is some(limit) { "--reach {limit} " } else { "" }
  var rng = random.new(seed), names = List<Text>()
  series = copy sketches.draw_series(seed)[rng.below(4)..]
  with_tool(() => {
    for sketch in series {
      write_file("{sketch.year}", sketch.bytes())
      names.push("{sketch.year}")
    }

    rng.shuffle(edit names)
    ran = run_command("report {option}{names.join(" ")}")
    expect ran.exit_code == if series.all(sketch => sketch.problems().is_empty()) { 0 } else { 1 }
    sections = ran.stdout.split_text("\n\n")
    expect sections.size == series.size
    for at, year in model.follow(series.map(sketch => sketch.plain()), reach) {
      lines = sections[at].lines()
      expect lines.filter_map(line => line.strip_prefix("Problem: ")).sorted().join("\n")
        == series[at].problems().sorted().join("\n")

      // The examples in scenes/ check how a section is worded.
      expect lines.filter(line => not line.starts_with("Problem: "))
        == report.section(year, [], []).lines()
    }
  })
}
