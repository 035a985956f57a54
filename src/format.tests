import ./helpers { block, outline, patch, rectangle, survey_file }

fn sample() -> List<u8> {
  survey_file(2024, [block(1, []), patch(1, [outline(300, 65535, "NSEWW"), outline(1, 2, "")])])
}

test "a file is read into its records" {
  expect parse(sample()) == SurveyFile {
    year: 2024,
    records: [
      Record { kind: :block, number: 1, outlines: [] },
      Record {
        kind: :patch,
        number: 1,
        outlines: [
          Outline { x: 300, y: 65535, steps: [:north, :south, :east, :west, :west] },
          Outline { x: 1, y: 2, steps: [] },
        ],
      },
    ],
  }
}

test "a file that is cut short is refused, wherever the cut is" {
  expect parse(sample()[..each(0..4)]) fails :not_a_survey
  expect parse(sample()[..each(4..sample().size)]) fails :cut_short
}

test "a huge count is refused before memory is spent on it" {
  expect parse(survey_file(2024, [patch(1, [[0, 0, 0, 0, 255, 255, 255, 255]])])) fails :cut_short
  expect parse(concat(["BPO1", [0, 0, 255, 255, 255, 255]])) fails :cut_short
}

test "other damage is named" {
  square = patch(4, [rectangle(0, 0, 1, 1)])
  expect parse(survey_file(2024, [square, square])) fails :number_used_twice(:patch, 4)
  expect parse(survey_file(2024, [concat(["X", square[1..]])])) fails :unknown_kind(10)
  expect parse(concat([survey_file(2024, []), [0]])) fails :extra_bytes(10)
}
