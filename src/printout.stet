// What a calculator prints: one "START END" line for each window.
import ./windows { Window }

// A window takes at most 41 bytes, so a line this long is a calculator gone wrong.
pub const max_line_bytes = 1024

// Whether the line is two numbers, of which the first isn't the greater.
pub spec fn is_window(line: [u8]) -> Bool {
  words = line.word_list()
  words.size == 2
    and parsed_int(words[0]) is some(start)
    and parsed_int(words[1]) is some(end)
    and Int.min_value() <= start <= end <= Int.max_value()
}

// Whether the line is a window that has this second in it.
pub spec fn line_shows(line: [u8], second: Int) -> Bool {
  words = line.word_list()
  words.size == 2
    and parsed_int(words[0]) is some(start)
    and parsed_int(words[1]) is some(end)
    and start <= second < end
}

// Whether the line is a window that has any second in it.
pub spec fn shows_something(line: [u8]) -> Bool {
  words = line.word_list()
  words.size == 2
    and parsed_int(words[0]) is some(start)
    and parsed_int(words[1]) is some(end)
    and start < end
}

pub spec fn is_readable(line: [u8]) -> Bool {
  line.size <= 1024 and (line.word_list().is_empty() or is_window(line))
}

pub spec fn are_readable(lines: [List<u8>]) -> Bool {
  every line in lines { is_readable(line) }
}

pub spec fn lines_show(lines: [List<u8>], second: Int) -> Bool {
  any line in lines { line_shows(line, second) }
}

pub type Line = window(Window) | blank | bad

// Reads a line such as "1799280000 1799280420".
pub fn parse_line(line: [u8]) -> Line {
  claim (result is :blank) == line.word_list().is_empty()
  claim (result is :window(_)) == is_window(line)
  claim if result is :window(window) { (window.start < window.end) == shows_something(line) }
  claim if result is :window(window) {
    every second: Int {
      (window.start <= second < window.end) == line_shows(line, second)
    }
  }

  words = line.words().list()
  if words.is_empty() { return :blank }
  [first, last] = words else return :bad
  start = first.to_int() else return :bad
  end = last.to_int() else return :bad
  if start <= end { :window(Window { start, end }) } else { :bad }
}

// The lines of some output that have had their line feed.
pub spec fn ended_lines(output: [u8]) -> List<List<u8>> {
  lines = output.parts('\n')
  lines[..lines.size - 1]
}

// What comes after the last line feed.
pub spec fn open_line(output: [u8]) -> [u8] {
  lines = output.parts('\n')
  lines[lines.size - 1]
}

// Whether the output has a line that nothing more could make readable.
pub spec fn is_beyond_repair(output: [u8]) -> Bool {
  not are_readable(ended_lines(output)) or open_line(output).size > 1024
}

pub proof fn piece_extends_line(output: [u8], piece: [u8]) {
  require not piece.has('\n')
  claim ended_lines(output + piece) == ended_lines(output)
  claim open_line(output + piece) == open_line(output) + piece

  if output.find_last('\n') is some(at) {
    prove output == output[..at] + ['\n'] + output[at + 1..]
    parts_join(output[..at], '\n', output[at + 1..] + piece)
  }
}

pub proof fn feed_ends_line(output: [u8]) {
  claim ended_lines(output + ['\n']) == output.parts('\n')
  claim output.parts('\n') == ended_lines(output) + [open_line(output)]
  claim open_line(output + ['\n']).is_empty()
}

pub proof fn damage_stays(output: [u8], more: [u8]) {
  decreases more.size
  claim ended_lines(output + more).size >= ended_lines(output).size
  claim if is_beyond_repair(output) { is_beyond_repair(output + more) }

  if more.last() is some(byte) {
    earlier = more[..more.size - 1]
    damage_stays(output, earlier)
    if byte == '\n' {
      feed_ends_line(output + earlier)
    } else {
      piece_extends_line(output + earlier, [byte])
    }
  }
}
