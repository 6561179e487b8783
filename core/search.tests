import ./polygon { Polygon }
import ./wrap { Piece }

fn job(widths: [Int], take figure: Figure, sizing: Sizing) -> Job {
  passage = Passage(widths.map(width => Piece { width: width * 1024, gap: 4096 }))
  Job { passage, line_height: 10 * 1024, figure, sizing, padding: 0 }
}

test "the line count that needs the smallest shape wins" {
  // A square diamond is as wide as a box's width and height together. One line would need 74, and
  // two need 50.
  diamond = Figure.polygon(Polygon([(1, 0), (2, 1), (1, 2), (0, 1)]))
  (frame, block) = job([30, 30], diamond, :proportions(1, 1)).smallest(10) else panic("it fits")
  expect (frame.width, frame.height, block.top(), block.runs.size) == (50, 50, 15 * 1024, 2)
}

test "text moves off center if that allows a smaller shape" {
  diamond = Figure.polygon(Polygon([(1, 0), (2, 1), (1, 2), (0, 1)]))
  (frame, block) = job([50, 30], diamond, :proportions(1, 1)).smallest(10) else panic("it fits")
  expect (frame.width, block.top()) == (60, 25 * 1024)
}

expect job([30], :ellipse, :width(30)).smallest(10) is none
expect job([30], :ellipse, :height(10)).smallest(10) is none
